// The most that each customer has paid, as a list that stops after the last one who has.
import ./customers { Customer, row_of }
import ./difficulty { customers_a_day }
import ./orders { order_count }
import ./year { Day, day_count }

pub type Coins = Int where 0 <= it <= 3

pub fn best_for(best: [Coins], customer: Customer) -> Coins {
  claim result == if customer.position() < best.size { best[customer.position()] } else { 0 }

  // What was saved before there were market days belongs to the ten orders alone.
  claim if customer is :of_ten(number) and number < best.size { result == best[number] }
  claim if customer is :of_day(_, _) and best.size <= 10 { result == 0 }

  best.get(customer.position()) else 0
}

pub fn add_sale(edit best: List<Coins>, customer: Customer, coins: Coins) {
  claim best_for(best, customer) == max(best_for(old best, customer), coins)
  claim every other: Customer {
    other == customer or best_for(best, other) == best_for(old best, other)
  }

  // No sale ever costs the player coins that they've earned.
  claim every anyone: Customer { best_for(best, anyone) >= best_for(old best, anyone) }

  position = customer.position()
  while best.size <= position { best.push(0) }
  best[position] = max(best[position], coins)
}

// What a day has paid, or with no day, the ten orders.
pub fn takings_of(best: [Coins], day: Day?) -> Int {
  claim result
    == if day is some(chosen) {
      range_list(0, 5).sum(turn => best_for(best, :of_day(chosen, turn)))
    } else {
      range_list(0, 10).sum(number => best_for(best, :of_ten(number)))
    }

  row_of(day).sum(customer => best_for(best, customer))
}

pub fn takings_of_year(best: [Coins]) -> Int {
  List.filled_by(day_count, day => takings_of(best, day)).sum()
}

pub fn is_perfect(best: [Coins], day: Day) -> Bool {
  claim result == every turn in 0..5 { best_for(best, :of_day(day, turn)) == 3 }

  takings_of(best, day) == 3 * customers_a_day
}

// Who comes when a day is chosen.
pub fn first_on(best: [Coins], day: Day) -> Customer {
  // It's the first who has yet to pay three coins, or the first of all if every one has.
  claim result is :of_day(chosen, turn)
    and chosen == day
    and if every other in 0..5 { best_for(best, :of_day(day, other)) == 3 } {
      turn == 0
    } else {
      best_for(best, result) < 3
        and every earlier in 0..turn { best_for(best, :of_day(day, earlier)) == 3 }
    }

  for turn in 0..customers_a_day {
    if best_for(best, :of_day(day, turn)) < 3 { return :of_day(day, turn) }
  }

  :of_day(day, 0)
}

// Who comes when the player moves on from this customer.
pub fn next_after(best: [Coins], customer: Customer, last_played: Day) -> Customer {
  // Only a day's fifth customer leads out of the day, and nobody leads back to the ten orders.
  claim if customer is :of_day(day, turn) {
    result.day() == if turn < 4 { day } else if day == 364 { 0 } else { day + 1 }
  }

  match customer {
    :of_ten(number) if number + 1 < order_count => :of_ten(number + 1)
    :of_ten(_) => first_on(best, last_played)
    :of_day(day, turn) if turn + 1 < customers_a_day => :of_day(day, turn + 1)
    :of_day(day, _) => first_on(best, (day + 1) % day_count)
  }
}
