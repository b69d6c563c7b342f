// What each of a market day's five customers may ask for.
import ./method { Move }
import ./orders { Order, jar_limit }
import ./plan { stances }
import ./spices { Spice }
import ./weights { Brass }

pub const customers_a_day = 5

// A customer's place in their day, from 0.
pub type Turn = Int where 0 <= it < customers_a_day

// A scoopful of one spice would pass for one of these, with no weighing.
const near_a_scoopful: List<Int> = [450, 475]

pub fn suits(order: Order, turn: Turn) -> Bool {
  amounts = order.wants.map(want => want.carats)
  is_in_bounds = amounts.size >= 2
    and amounts.all(carats => carats >= 50 and carats % 25 == 0 and not near_a_scoopful.has(carats))
    and amounts.sum() <= jar_limit
  is_in_bounds and is_as_hard_as(order, turn) and order.can_be_measured()
}

fn is_as_hard_as(order: Order, turn: Turn) -> Bool {
  (amounts, all) = (order.wants.map(want => want.carats), stances(order.provided))
  in_one_pan = amounts.all(carats => all.any(it => it.carats() == carats and it.beside.is_empty()))
  in_one_weighing = amounts.all(carats => all.any(it => it.carats() == carats))
  needs_halving = amounts.any(carats => carats % common_measure(order.provided) != 0)
  has_spice_for_brass = order.provided.size == 1 and weighs_spice_with_spice(order.method)
  match turn {
    0 => in_one_pan
    1 => in_one_weighing and not in_one_pan
    2 => needs_halving
    3 => has_spice_for_brass and amounts.size >= 3 and not in_one_weighing
    4 => has_spice_for_brass and amounts.size >= 4 and Set.of(amounts).size >= 3 and needs_halving
  }
}

// Without halving, every heap is a sum or a difference of brass and earlier heaps, so it's a
// multiple of this.
fn common_measure(provided: [Brass]) -> Int {
  var measure = 0
  for brass in provided {
    var rest = brass.carats
    while rest > 0 { (measure, rest) = (rest, measure % rest) }
  }

  measure
}

fn weighs_spice_with_spice(method: [Move]) -> Bool {
  var pans: [Spice?; 2] = [none, none]
  for move in method {
    match move {
      :pour(spice, side) => {
        if pans[Int(side.other)] is some(other) and other != spice { return true }
        pans[Int(side)] = spice
      }
      :halve(side) => pans[Int(side.other)] = pans[Int(side)]
      :sell(side) | :put_back(side) => pans[Int(side)] = none
      :place(_, _) | :lift(_) => {}
    }
  }

  false
}
