// The most that each order has paid, as a list that stops after the last order that's been paid
// for.
import ./orders { OrderNumber }

pub type Coins = Int where 0 <= it <= 3

pub fn best_for(best: [Coins], number: Size) -> Coins {
  claim result == if number < best.size { best[number] } else { 0 }

  best.get(number) else 0
}

pub fn add_sale(edit best: List<Coins>, number: OrderNumber, coins: Coins) {
  claim best_for(best, number) == max(best_for(old best, number), coins)
  claim every other: Size {
    other == number or best_for(best, other) == best_for(old best, other)
  }

  // No sale ever costs the player coins that they've earned.
  claim every order: Size { best_for(best, order) >= best_for(old best, order) }

  while best.size <= number { best.push(0) }
  best[number] = max(best[number], coins)
}
