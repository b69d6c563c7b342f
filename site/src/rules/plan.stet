// A plan is a way to fill a market order, in a few large steps. What's asked for, the stallkeeper's
// method and the hint are all written from it, so that they agree.
import ./method { Move }
import ./orders { Order, Want }
import ./spices { Blend, Spice }
import ./weights { Brass, Side, Spot, Weights }

pub type Goal = jar | sack

// `keep` weighs a heap that stays in the left pan. `halve` sends half of that to a goal, and `tip`
// sends the rest. `weigh` puts so many carats of each spice in the jar, weighed against any heap
// that's kept and whatever brass makes up the difference.
pub type Step = weigh(Int, List<Spice>) | keep(Want) | halve(Goal) | tip(Goal)

pub data Plan { provided: List<Brass>, steps: List<Step> = [] }

// The brass for one weighing, which stands across from the spice or beside it.
pub data Stance { across: List<Brass> = [], beside: List<Brass> = [] }

pub fn Stance.carats(self) -> Int {
  @across.sum(brass => brass.carats) - @beside.sum(brass => brass.carats)
}

// Every way to set out these weights, with the simplest first.
pub fn stances(provided: [Brass]) -> List<Stance> {
  var all: List<Stance> = [Stance {}]
  for brass in provided {
    all = all.flat_map(it => [
      it,
      Stance { ..it, across: it.across + [brass] },
      Stance { ..it, beside: it.beside + [brass] },
    ])
  }

  all.sorted_by(it => (it.beside.size, it.across.size))
}

// Equal weighings in a row make one step.
pub fn Plan.add_weighing(edit self, want: Want) {
  if not @steps.is_empty()
      and edit @steps[@steps.size - 1] is :weigh(carats, spices)
      and carats == want.carats {
    spices.push(want.spice)
  } else {
    @steps.push(:weigh(want.carats, [want.spice]))
  }
}

// A plan for the same weights, with a stand-in for each spice.
pub fn Plan.with_spices(self, stand_in: fn(Spice) -> Spice) -> Plan {
  steps = @steps.map(step => match step {
    :weigh(carats, spices) => Step.weigh(carats, spices.map(spice => stand_in(spice)))
    :keep(want) => Step.keep(Want { ..want, spice: stand_in(want.spice) })
    :halve(_) | :tip(_) => step
  })

  plan = Plan { provided: @provided, steps }
  if plan.order().can_be_measured() { return plan }

  // The kept heap is now too coarse to halve so often, as 100 of star anise is. But whatever is
  // weighed against its last half is fine enough.
  some(:weigh(_, finest)) =
    steps.last_where(step => step is :weigh(_, _)) else panic("nothing is weighed against the heap")
  plan.with_heap_of(finest[0])
}

// The two spices trade places: this one is kept and halved, and the one that was is weighed against
// its halves.
fn Plan.with_heap_of(self, spice: Spice) -> Plan {
  var plan = Plan { provided: @provided }, was_kept = Want { spice, carats: 0 }
  for k, step in @steps {
    match step {
      :keep(want) => {
        was_kept = want
        plan.steps.push(:keep(Want { ..want, spice }))
      }
      :halve(goal) => {
        was_kept.carats /= 2
        is_wanted = @steps[k + 1] is :weigh(carats, spices)
          and carats == was_kept.carats
          and spices.has(spice)
        plan.steps.push(:halve(if is_wanted { :jar } else { :sack }))
        if goal == :jar { plan.add_weighing(was_kept) }
      }
      :weigh(carats, spices) => for other in spices {
        is_in_jar = other == spice and carats == was_kept.carats
        if not is_in_jar { plan.add_weighing(Want { spice: other, carats }) }
      }
      :tip(_) => plan.steps.push(step)
    }
  }

  plan
}

// What the steps so far have come to. The kept heap `is_half` if it's what a halving left.
type Draft {
  provided: List<Brass>,
  weights: Weights,
  kept: Want? = none,
  is_half: Bool = false,
  jar: Blend = Blend {},
  method: List<Move> = [],
  hint: List<Text> = [],
}

pub fn Plan.order(self) -> Order {
  var draft = Draft { provided: @provided, weights: Weights.new(@provided) }
  for k, step in @steps {
    match step {
      :weigh(carats, spices) => draft.weigh(carats, spices)
      :keep(want) => draft.keep(want)
      :halve(goal) => draft.halve(goal, is_just_weighed: @steps[k - 1] is :keep(_))
      :tip(goal) => draft.tip(goal)
    }
  }

  wants = Spice.all.map(spice => Want { spice, carats: draft.jar.of(spice) })
  Order {
    wants: wants.filter(want => want.carats > 0),
    provided: @provided,
    hint: :steps(draft.hint),
    method: draft.method,
  }
}

fn Draft.weigh(edit self, carats: Int, spices: [Spice]) {
  stance = @stance_for(carats - (@kept?.carats else 0))
  @hint.push("{@weighing_in_words(carats, spices, stance)}.")
  for spice in spices {
    @set_out(stance, :right)
    @method.push(:pour(spice, :right))
    for brass in stance.beside { @move(brass, :rack) }
    @empty(:right, :jar, Want { spice, carats })
  }
}

fn Draft.keep(edit self, want: Want) {
  stance = @stance_for(want.carats)
  @hint.push("{@weighing_in_words(want.carats, [want.spice], stance)}, and keep it.")
  @set_out(stance, :left)
  @method.push(:pour(want.spice, :left))
  (@kept, @is_half) = (want, false)
}

fn Draft.halve(edit self, goal: Goal, is_just_weighed: Bool) {
  half = Want { ..@heap(), carats: @heap().carats / 2 }
  whole: Text = if is_just_weighed { "it" } else { @heap_in_words() }
  @hint.push(match goal {
    :jar => "Halve {whole}, and tip {half.carats} into the jar."
    :sack => "Halve {whole}, and put {half.carats} back."
  })

  @set_out(Stance {}, :left)
  @method.push(:halve(:left))
  @empty(:right, goal, half)
  (@kept, @is_half) = (half, true)
}

// What's left over at the end needs no mention.
fn Draft.tip(edit self, goal: Goal) {
  if goal == :jar { @hint.push("Tip {@heap_in_words()} into the jar.") }
  @set_out(Stance {}, :left)
  @empty(:left, goal, @heap())
  @kept = none
}

fn Draft.heap(self) -> Want { @kept else panic("no heap has been kept") }

fn Draft.stance_for(self, carats: Int) -> Stance {
  stances(@provided).first_where(it => it.carats() == carats)
    else panic("the brass can't make {carats}")
}

// Sets out the brass for a spice that's on this side.
fn Draft.set_out(edit self, stance: Stance, side: Side) {
  for brass in Brass.all {
    if stance.across.has(brass) {
      @move(brass, :pan(side.other))
    } else {
      @move(brass, if stance.beside.has(brass) { :pan(side) } else { :rack })
    }
  }
}

fn Draft.move(edit self, brass: Brass, to: Spot) {
  from = @weights.spot(brass)
  if from == to { return }
  if from is :pan(_) { @method.push(:lift(brass)) }
  if to is :pan(side) { @method.push(:place(brass, side)) }
  @weights.move(brass, to)
}

fn Draft.empty(edit self, side: Side, goal: Goal, heap: Want) {
  @method.push(if goal == :jar { :sell(side) } else { :put_back(side) })
  if goal == :jar { @jar.add(heap.spice, heap.carats) }
}

fn Draft.heap_in_words(self) -> Text {
  if @is_half { "the other {@heap().carats}" } else { "the kept {@heap().carats}" }
}

fn Draft.weighing_in_words(self, carats: Int, spices: [Spice], stance: Stance) -> Text {
  names = in_words(spices.map(spice => "{spice.label}"))
  amount = if spices.size > 1 { "{carats} each of {names}" } else { "{carats} of {names}" }
  var across = stance.across.map(brass => "the {brass.carats}")
  if @kept is not none { across.insert(0, @heap_in_words()) }
  if stance.beside.is_empty() { return "Weigh {amount} against {in_words(across)}" }
  beside = stance.beside.map(brass => "the {brass.carats}")
  "Weigh {amount} against {in_words(across)}, with {in_words(beside)} beside the spice"
}

fn in_words(items: [Text]) -> Text {
  if items.size < 2 { return items.join("") }
  "{items[..items.size - 1].join(", ")} and {items[items.size - 1]}"
}
