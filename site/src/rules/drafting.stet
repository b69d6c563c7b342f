// Makes up plans at random. Many won't suit their customer, and year.stet passes over those.
import random { Rng }
import ./difficulty { Turn }
import ./method { pan_limit }
import ./orders { Want }
import ./plan { Plan, stances }
import ./spices { Spice }
import ./weights { Brass }

// With more, an order is only longer and no harder, and its hint outgrows a phone.
const most_loans = 4

// A weighing against the heap that's kept, once it's been halved so many times.
data Loan { spice: Spice, halvings: Int, brass_beside: Int = 0 }

table spice_counts(turn: Turn) -> List<Int> {
  0..=2 => [2, 3]
  3     => [3]
  4     => [4, 4, 5]
}

table halving_counts(turn: Turn) -> List<Int> {
  0..=1 => [0]
  2     => [1, 1, 2]
  3     => [0, 1, 2]
  4     => [1, 2, 3]
}

pub fn draft(turn: Turn, edit rng: Rng) -> Plan? {
  weight_count = if turn >= 3 { 1 } else { 1 + rng.below(Brass.all.size) }
  provided = rng.sample(Brass.all, weight_count).sorted_by(brass => brass.carats)
  spice_count = pick(spice_counts(turn), edit rng)
  spices = rng.sample(Spice.all, spice_count)
  amounts = stances(provided).map(it => it.carats()).filter(carats => 0 < carats <= pan_limit)
  halvings = pick(halving_counts(turn), edit rng)

  // From the third customer on, the first spice is the heap that's kept.
  var plan = Plan { provided }, loans = List<Loan>()
  for spice in spices[Int(turn >= 2)..] {
    if turn < 3 or rng.below(5) == 0 {
      plan.add_weighing(Want { spice, carats: pick(amounts, edit rng) })
    } else {
      loans.append(draft_loans(spice, halvings, amounts[0], edit rng))
    }
  }

  if turn < 2 { return plan }
  if loans.size > most_loans { return none }
  heap = Want { spice: spices[0], carats: pick(amounts, edit rng) }
  with_kept_heap(plan, heap, halvings, loans, edit rng)
}

fn pick(choices: [Int], edit rng: Rng) -> Int { choices[rng.below(choices.size)] }

// One or two different numbers of halvings, since no spice takes more than two tips.
fn pick_halves(halvings: Int, edit rng: Rng) -> List<Int> {
  count = 1 + Int(rng.below(3) == 0)
  rng.sample(List.filled_by(halvings, k => k + 1), count)
}

fn draft_loans(spice: Spice, halvings: Int, brass: Int, edit rng: Rng) -> List<Loan> {
  if halvings == 0 or rng.below(3) == 0 {
    return [Loan { spice, halvings: rng.below(halvings + 1), brass_beside: brass }]
  }

  pick_halves(halvings, edit rng).map(count => Loan { spice, halvings: count })
}

// It's none if the last halving would be for nothing.
fn with_kept_heap(
  take plan: Plan,
  heap: Want,
  halvings: Int,
  loans: [Loan],
  edit rng: Rng,
) -> Plan? {
  sold = pick_halves(halvings, edit rng)
  if not sold.has(halvings) and not loans.any(loan => loan.halvings == halvings) { return none }

  plan.steps.push(:keep(heap))
  for count in 0..=halvings {
    if count > 0 {
      plan.steps.push(:halve(if sold.has(count) { :jar } else { :sack }))
    }

    for loan in loans.filter(it => it.halvings == count).sorted_by(it => it.brass_beside) {
      carats = (heap.carats >> count) + loan.brass_beside
      plan.add_weighing(Want { spice: loan.spice, carats })
    }
  }

  plan.steps.push(:tip(if halvings == 0 { :jar } else { :sack }))
  plan
}
