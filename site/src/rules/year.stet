// The year's market orders. They're dealt when the program is built, so every browser has the same.
import random
import ./difficulty { Turn, customers_a_day, suits }
import ./drafting { draft }
import ./orders { Order }
import ./plan { Plan }
import ./spices { Blend }

pub const day_count = 365

// Days are counted from 0.
pub type Day = Int where 0 <= it < day_count

const plans: List<List<Plan>> = deal()

pub fn plan_on(day: Day, turn: Turn) -> read Plan { plans[turn][day] }

pub fn order_on(day: Day, turn: Turn) -> Order { plan_on(day, turn).order() }

// The build rehearses every order as the game will get it, after the shuffle.
const can_measure_all: Bool = every day in 0..day_count {
  every turn in 0..customers_a_day { order_on(day, turn).can_be_measured() }
}

claim can_measure_all

// The browser keeps each customer's best by their day and turn, so a change to what's dealt would
// put a player's coins on other orders. A test guards against that.
fn deal() -> List<List<Plan>> {
  var rng = random.new(day_count), asked = Set<Blend>(), year = List<List<Plan>>()
  for turn in 0..customers_a_day {
    var dealt = List<Plan>()
    while dealt.size < day_count {
      plan = draft(turn, edit rng) else continue
      order = plan.order()
      if asked.has(order.wanted()) or not suits(order, turn) { continue }
      asked.add(order.wanted())
      dealt.push(plan)
    }

    // The rarest kinds of order are dealt last, and would otherwise all come at the year's end.
    rng.shuffle(edit dealt)
    year.push(dealt)
  }

  year
}
