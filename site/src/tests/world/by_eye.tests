// Every order can be filled by someone who knows weights only by the needle and the jewel.
import ../../rules/customers { Customer }
import ../../rules/difficulty { Turn }
import ../../rules/orders { order_count }
import ../../rules/year { Day }
import ../helpers/every_order { after_presses }
import ../helpers/player { serving }

fn fill_by_eye(customer: Customer, seed: Int, swaps: [Int] = []) {
  var player = serving(customer, seed)
  for line in swaps { player.world.obey(:swap(line)) }
  order = after_presses(customer, swaps)
  for move in order.method { expect player.make(move) }

  expect player.hand_over() is some(sale) and sale.found == order.wanted() and sale.coins == 3
}

test "the needle and the jewel are enough to fill each order to the carat" {
  set_time_limit(3m)
  fill_by_eye(:of_ten(each(0..order_count)), each(0..5))
}

test "they're enough for a market order too" (day: Day, turn: Turn, seed: u32) {
  set_time_limit(3m)
  fill_by_eye(:of_day(day, turn), seed)
}

test "the last peppercorns reach the jar, though the pan is back in its chains before they do" {
  fill_by_eye(:of_day(61, 1), 306)
}

test "they're enough whatever has been swapped" (customer: Customer, presses: [u8; 4], seed: u32) {
  set_time_limit(3m)
  fill_by_eye(customer, seed, swaps: presses.map(it => it % customer.order().wants.size))
}
