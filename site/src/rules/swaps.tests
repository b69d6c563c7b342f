import ../tests/helpers/methods { jar_by_hint, steps_of, watch }
import ../tests/helpers/every_order { after_presses, all_orders_of }
import ./customers { row_of }

fn card(order: Order) -> List<Text> { order.wants.map(want => "{want.carats} {want.spice.word}") }

test "a swap passes over a spice that's in the order, and one whose grains can't make the weight" {
  cards = List.filled_by(5, presses => card(after_presses(:of_ten(1), List.filled(presses, 0))))
  expect cards.map(lines => lines[0])
    == ["550 mustard", "550 cardamom", "550 peppercorns", "550 turmeric", "550 mustard"]
  expect cards.all(lines => lines[1..] == ["150 chili"])
}

test "nothing else will do if all six are asked for, or both of those that can make 325" {
  customer = Customer.of_ten(each(7, 9))
  order = customer.order()
  expect (every line in 0..order.wants.size { swapped(customer, order, line) is none })
}

test "the hints that name a spice name the one that's asked for" {
  expect after_presses(:of_ten(8), [1]).hint == :advice(
    "Halve 400 of the chili. One half is for the jar, and the other can stand beside the 150."
  )
  expect after_presses(:of_ten(5), []).hint
    == :advice("No number of stars weighs 150. But 150 of mustard and the brass together make 300.")
  expect after_presses(:of_ten(5), [1]).hint
    == :advice("No number of stars weighs 150. But 150 of chili and the brass together make 300.")
  expect after_presses(:of_ten(5), [0]).hint
    == :advice("150 of mustard and the brass together make 300.")
}

test "stars that can't be halved down to 50 are weighed against another spice's halves" {
  order = after_presses(:of_day(3, 4), [2, 2])
  expect card(order) == ["800 peppercorns", "200 turmeric", "100 star anise", "50 cardamom"]
  expect steps_of(order) == [
    "Weigh 400 of cardamom pods against the 400, and keep it.",
    "Weigh 800 of peppercorns against the kept 400 and the 400.",
    "Halve the kept 400, and put 200 back.",
    "Weigh 200 of turmeric against the other 200.",
    "Halve the other 200, and put 100 back.",
    "Weigh 100 of star anise against the other 100.",
    "Halve the other 100, and tip 50 into the jar.",
  ]
}

fn check_every_order_of(customer: Customer) {
  for order in all_orders_of(customer) {
    (unasked, tips) = (Spice.all.filter(it => order.wanted().of(it) == 0), watch(order).tips)
    expect order.can_be_measured()
    expect order.wants.all(want => 1 <= tips.count(spice => spice == want.spice) <= 2)
    words = match order.hint {
      :advice(advice) => advice.replace("stars", "star anise")
      :steps(steps) => steps.join(" ")
    }

    expect not unasked.any(spice => words.contains(spice.word))
    if customer.day() is not none { expect jar_by_hint(order) == order.wanted() }
  }
}

test "whatever is swapped on the ten orders, the method fills it and the hint fits it" {
  for customer in row_of(none) { check_every_order_of(customer) }
}

test "whatever is swapped on any market day, the method and the hint both fill it" {
  set_time_limit(10m)
  turn = each(0..5)
  for day in 0..365 { check_every_order_of(:of_day(day, turn)) }
}
