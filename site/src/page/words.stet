// What the page says about the world.
import ../motion/sacks { Sack }
import ../play/hand { Act }
import ../rules/best { Coins, takings_of }
import ../rules/customers { Customer, row_of }
import ../rules/difficulty { customers_a_day }
import ../rules/method { Move }
import ../rules/orders { order_count }
import ../rules/verdict { Verdict }
import ../rules/year { Day }
import ../world { World }

const unpaid_warning =
  "The stallkeeper began this jar, so the coins are hers unless you start over."

pub fn sack_label(sack: Sack) -> Text {
  match sack {
    :pure(spice) => spice.label
    :mixed => "mustard & chili"
  }
}

pub fn heading(customer: Customer) -> Text {
  match customer {
    :of_ten(number) => "Order {number + 1} of {order_count}"
    :of_day(day, turn) => "Day {day + 1}, customer {turn + 1} of {customers_a_day}"
  }
}

pub fn takings(best: [Coins], day: Day?) -> Text {
  name: Text = if day is some(played) { "Day {played + 1}" } else { "Takings" }
  "{name}: {takings_of(best, day)} of {row_of(day).size * Verdict.exact.coins} coins"
}

// A word or two beside the pointer, for what a press would do there.
pub fn tag(world: World) -> Text? {
  if world.keeper is not none or world.market.phase != :waiting or world.hand.pointer.is_pressed {
    return none
  }

  match world.hand.act(world.stall) {
    :nothing => none
    :fill(_) => "Fill the scoop"
    :flow(:pour) => "Hold to pour"
    :flow(:gather(_)) => "Hold to take"
    :lift_weight(_) => "Drag the weight"
    :lift_pan(_) => "Drag the pan"
  }
}

// The sign under the awning.
pub fn caption(world: World) -> Text {
  if world.keeper?.current() is some(move) { return narrate(move) }
  match world.market.phase {
    :arriving | :leaving(_) => "The next customer is on the way."
    :judged(_) => "The customer weighs what's truly in the jar."
    :waiting => coach(world, world.hand.act(world.stall))
  }
}

// The small print on the sign.
pub fn footnote(world: World) -> Text? {
  // A player who is working for no coins is told so, and nobody else is.
  claim (result == unpaid_warning)
    == (world.market.phase == :waiting and world.keeper is none and not world.is_own_work)

  if world.keeper is not none {
    return "The stallkeeper is showing you how. Press anywhere to take over."
  }

  if world.is_own_work or world.market.phase != :waiting { return none }
  unpaid_warning
}

fn narrate(move: Move) -> Text {
  match move {
    :place(brass, side) => "The {brass.carats} goes in the {side.name} pan."
    :lift(brass) => "The {brass.carats} comes off."
    :pour(spice, side) => "Pour {spice.label} into the {side.name} pan, until the beam is level."
    :halve(side) => "Share the {side.name} heap between the pans, until they agree."
    :sell(side) => "Tip the {side.name} pan into the jar."
    :put_back(side) => "The {side.name} heap has done its work, and goes back in its sack."
  }
}

fn coach(world: World, act: Act) -> Text {
  (left, right) = (world.stall.load(:left), world.stall.load(:right))
  if act is :lift_pan(_) {
    return "Drop a pan on the jar to tip it in, or on a sack to put it back."
  }

  grains = world.stall.grains
  if grains.load(:jar) > 0 and grains.load(:left_pan) + grains.load(:right_pan) == 0 {
    return "Weigh the next heap, or hand over the jar."
  }

  if left + right == 0 { return "Drag a brass weight into a pan." }
  if left == right {
    return "The pans agree. If that's a weight you need, drag its pan to the jar."
  }

  if grains.load(:scoop) == 0 {
    return "Press a sack to fill the scoop, or hold on a heap to take from it."
  }

  "Hold over a pan to pour, and tap for one grain at a time."
}
