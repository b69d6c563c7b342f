// These go through the whole year, and work from the rules in README.md, not from difficulty.stet.
import codec
import sha256
import ../tests/helpers/methods { jar_by_hint, watch }
import ../tests/helpers/every_order { market_orders }
import ./weights { Brass }

fn orders_in_turn(turn: Turn) -> List<Order> { List.filled_by(365, day => order_on(day, turn)) }

test "each order has two spices or more, in multiples of 25 from 50, and 1,200 at most" {
  for order in market_orders() {
    amounts = order.wanted().carats.filter(carats => carats != 0)
    expect amounts.size >= 2 and amounts.size == order.wants.size and amounts.sum() <= 1200
    expect amounts.all(carats => carats >= 50 and carats % 25 == 0)
    expect 1 <= Set.of(order.provided).size == order.provided.size
  }
}

test "no two of the year's orders ask for the same thing" {
  expect Set.of(market_orders().map(order => order.wanted())).size == 1825
}

// Players' coins are saved against these orders, so this mustn't change.
test "the year's orders are the ones that were first dealt" {
  lines = market_orders().map(order => {
    numbers = order.provided.map(brass => brass.carats) + order.wanted().carats.map(it => it)
    numbers.map(it => "{it}").join(" ")
  })

  expect codec.hex(sha256.sha256(lines.join("\n")))
    == "e877a5f49a1acd5c50a78a436febc52c317e485280520b565194a7e2e56d2933"
}

// What can be weighed against brass alone, if each weight counts in one of these ways.
fn weighings(provided: [Brass], signs: [Int]) -> List<Int> {
  var amounts: List<Int> = [0]
  for brass in provided {
    amounts = amounts.flat_map(amount => signs.map(sign => amount + sign * brass.carats))
  }

  amounts
}

fn is_made_of(order: Order, amounts: [Int]) -> Bool {
  order.wants.all(want => amounts.has(want.carats))
}

fn takes_one_pan(order: Order) -> Bool { is_made_of(order, weighings(order.provided, [0, 1])) }

fn takes_one_weighing(order: Order) -> Bool {
  is_made_of(order, weighings(order.provided, [-1, 0, 1]))
}

// Whatever has been weighed can be added to or taken from any other heap, as often as you like.
fn needs_halving(order: Order) -> Bool {
  var reached: List<Int> = [0], done = 0
  while done < reached.size {
    for brass in order.provided {
      for next in [reached[done] + brass.carats, reached[done] - brass.carats] {
        if 0 <= next <= 2400 and not reached.has(next) { reached.push(next) }
      }
    }

    done += 1
  }

  not is_made_of(order, reached)
}

test "a day's first order takes brass in one pan, its second in both, and its third a halving" {
  expect orders_in_turn(0).all(takes_one_pan)
  expect orders_in_turn(1).all(order => takes_one_weighing(order) and not takes_one_pan(order))
  expect orders_in_turn(2).all(needs_halving)
  expect not orders_in_turn(1).any(needs_halving)
}

test "a day's fourth order has one weight and three spices, and one spice weighs another" {
  for order in orders_in_turn(3) {
    expect order.provided.size == 1 and order.wants.size >= 3 and not takes_one_weighing(order)
    expect watch(order).weighs_spice_with_spice
  }
}

test "a day's fifth has one weight, four spices and three amounts, and needs halving too" {
  for order in orders_in_turn(4) {
    expect order.provided.size == 1 and order.wants.size >= 4 and needs_halving(order)
    expect Set.of(order.wants.map(want => want.carats)).size >= 3
    expect watch(order).weighs_spice_with_spice
  }
}

test "the stallkeeper tips each spice into the jar twice at most" {
  for order in market_orders() {
    tips = watch(order).tips
    expect order.wants.all(want => 1 <= tips.count(spice => spice == want.spice) <= 2)
  }
}

test "doing just what its hint says fills each order" {
  for order in market_orders() { expect jar_by_hint(order) == order.wanted() }
}
