import ../rules/difficulty { Turn }
import ../rules/orders { Order, OrderNumber, orders }
import ../rules/year { Day, order_on }
import ../tests/helpers/audit { agrees_with_ledger }
import ../tests/helpers/every_order { all_orders_of }

fn fills_exactly(order: Order, seed: Int) -> Bool {
  var stall = Stall.new(order.provided, seed), hand = Hand.new()
  var keeper = Keeper.new(order.method, hand.pointer.at), ticks = 0
  while keeper.current() is not none and ticks < 150 * 60 {
    hand.point(edit stall, keeper.step(stall, hand, 1.0 / 60.0))
    hand.step(edit stall, 1.0 / 60.0)
    _ = stall.step(1.0 / 60.0)
    ticks += 1
    if ticks % 120 == 0 { expect agrees_with_ledger(stall.grains) }
  }

  keeper.current() is none and stall.grains.ledger.blend_in(:jar) == order.wanted()
}

// This is the check that a method which works on paper also works with real grains, which roll and
// bounce, and with no more than a pointer.
test "the stallkeeper fills every order to the carat" (number: OrderNumber, seed: u32) {
  set_time_limit(3m)
  expect fills_exactly(orders[number], seed)
}

test "she fills each of the year's orders to the carat, in well under three minutes" {
  set_time_limit(15m)
  turn = each(0..5)
  for day in 0..365 { expect fills_exactly(order_on(day, turn), day) }
}

test "she fills a market order however its grains happen to fall" (
  day: Day,
  turn: Turn,
  seed: u32,
) {
  set_time_limit(3m)
  expect fills_exactly(order_on(day, turn), seed)
}

test "in halving, she neither picks up the pan at the bottom of a hole, nor pours on a spire" {
  expect fills_exactly(orders[7], 100) and fills_exactly(orders[7], 9)
}

test "she fills every order that swaps can make of the ten" {
  set_time_limit(15m)
  for seed, order in all_orders_of(:of_ten(each(0..10))) { expect fills_exactly(order, seed) }
}

test "she fills a market order whatever has been swapped" (day: Day, turn: Turn, seed: u32) {
  set_time_limit(3m)
  choices = all_orders_of(:of_day(day, turn))
  expect fills_exactly(choices[seed % choices.size], seed)
}

// These include each way of weighing stars against another spice's halves.
test "she fills each fifth customer's order with star anise on any line that can take it" {
  set_time_limit(15m)
  line = each(0..5)
  for day in 0..365 {
    choices = all_orders_of(:of_day(day, 4))
    order = choices.first_where(it => it.wants.get(line)?.spice == :star_anise) else continue
    if order != choices[0] { expect fills_exactly(order, day) }
  }
}
