// The orders that a customer can come with, or be left with after swaps.
import ../../rules/customers { Customer }
import ../../rules/orders { Order }
import ../../rules/spices { Spice }
import ../../rules/swaps { swapped }
import ../../rules/year { order_on }

pub fn market_orders() -> List<Order> { List.filled_by(365 * 5, k => order_on(k / 5, k % 5)) }

// The order after a press on each of these lines in turn.
pub fn after_presses(customer: Customer, lines: [Int]) -> Order {
  var order = customer.order()
  for line in lines { order = swapped(customer, order, line) else order }
  order
}

// The sacks from left to right, twice over, with what a grain of each weighs.
fn next_along_the_sacks(order: Order, line: Size) -> Spice? {
  row: List<(Spice, Int)> = [
    (:peppercorn, 5), (:turmeric, 1), (:star_anise, 20), (:mustard, 2), (:chili, 2),
    (:cardamom, 10),
  ]
  want = order.wants[line]
  start = try row.find_where(sack => sack.0 == want.spice)
  (row + row)[start..]
    .first_where(((spice, grain)) => order.wanted().of(spice) == 0 and want.carats % grain == 0)
    .map(sack => sack.0)
}

// Every order that any presses can lead to, with the usual one first.
pub fn all_orders_of(customer: Customer) -> List<Order> {
  var found: List<Order> = [customer.order()], seen = Set.of([customer.order().wants]), done = 0
  while done < found.size {
    order = copy found[done]
    for line in 0..order.wants.size {
      next = swapped(customer, order, line)
      expect next.map(it => it.wants[line].spice) == next_along_the_sacks(order, line)
      changed = next else continue
      if changed.wants == found[0].wants { expect changed == found[0] }
      if seen.has(changed.wants) { continue }
      seen.add(changed.wants)
      found.push(changed)
    }

    done += 1
  }

  found
}
