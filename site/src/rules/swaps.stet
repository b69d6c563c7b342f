// A customer will take the same weight of another spice, in place of one that they asked for.
import ./customers { Customer }
import ./orders { Order, Want, orders_with }
import ./spices { Spice, spice_count }
import ./year { plan_on }

// No grain is ever split, so a spice whose grains can't make the weight couldn't be measured out.
spec fn will_do(spice: Spice, wants: [Want], line: Size) -> Bool {
  wants[line].carats % spice.carats == 0 and every want in wants { want.spice != spice }
}

// How many sacks it is to the right, going round from the last to the first.
spec fn sacks_along(from: Spice, to: Spice) -> Int {
  if Int(to) >= Int(from) { Int(to) - Int(from) } else { Int(to) + spice_count - Int(from) }
}

spec fn is_next(spice: Spice, wants: [Want], line: Size) -> Bool {
  from = wants[line].spice
  will_do(spice, wants, line) and every other: Spice {
    if will_do(other, wants, line) { sacks_along(from, spice) <= sacks_along(from, other) }
  }
}

fn next_spice(wants: [Want], line: Size) -> Spice? {
  claim (result is none) == every spice: Spice { not will_do(spice, wants, line) }
  claim if result is some(spice) { is_next(spice, wants, line) }

  for sacks in 1..spice_count {
    spice = Spice.all[(Int(wants[line].spice) + sacks) % spice_count]
    is_taken = wants.any(want => want.spice == spice)
    if not is_taken and wants[line].carats % spice.carats == 0 { return spice }
  }

  none
}

// The customer's order once this line has been swapped, or none if nothing else will do.
pub fn swapped(customer: Customer, order: Order, line: Size) -> Order? {
  claim (result is none) == every spice: Spice { not will_do(spice, order.wants, line) }
  claim if result is some(changed) {
    changed.is_like(order)
      and is_next(changed.wants[line].spice, order.wants, line)
      and every other in 0..order.wants.size {
        other == line or changed.wants[other] == order.wants[other]
      }
  }

  // Nobody is left with an order that they can't fill.
  claim if result is some(changed) { changed.can_be_measured() }

  var wants = order.wants
  wants[line].spice = try next_spice(order.wants, line)
  Order { hint, method, .. } = written_for(customer, wants)
  changed = Order { wants, provided: order.provided, hint, method }
  if not changed.can_be_measured() { panic("the swapped order's method doesn't fill it") }
  changed
}

// It's written afresh from their usual order, so that swapping back leaves no trace.
fn written_for(customer: Customer, wants: [Want]) -> Order {
  var stand_ins = Spice.all
  for line, usual in customer.order().wants { stand_ins[Int(usual.spice)] = wants[line].spice }
  match customer {
    :of_ten(number) => orders_with(spice => stand_ins[Int(spice)])[number]
    :of_day(day, turn) => plan_on(day, turn).with_spices(spice => stand_ins[Int(spice)]).order()
  }
}
