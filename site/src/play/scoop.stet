// Working the scoop: filling it at a sack, taking from a heap, and pouring.
import shading { Vec2, abs, sin, smoothstep, vec2 }
import ../layout { counter_y }
import ../motion/grains { Hold }
import ../motion/pose { Pose }
import ../motion/sacks { Sack }
import ../motion/stall { Stall }
import ../motion/vessels { Vessel, jar_height, jar_stand, pan, scoop_lip }
import ../rules/spices { Spice }

// What the scoop holds, in carats. No order is near enough to this for a scoopful to pass.
pub const capacity = 460

const fill_per_step = 20

pub type Flow = pour | gather(Vessel)

// A flow begins with one grain, so a tap moves no more than that. `credit` is the weight that's due
// to move, and the flow ends once it's been let go and that first grain has moved.
data Flowing { flow: Flow, seconds: F32 = 0, credit: F32 = 0.01, is_held: Bool = true }

type Work = idle | filling(Sack) | flowing(Flowing)

// The scoop `has_leftovers` if what's in it came from a sack, and not from a heap.
pub type Scoop { work: Work = :idle, has_leftovers: Bool = false }

pub fn Scoop.new() -> Scoop { Scoop {} }

pub fn Scoop.is_idle(self) -> Bool { @work is :idle }

pub fn Scoop.is_filling(self) -> Bool { @work is :filling(_) }

// Any other spice that's in the scoop goes back to its sack first.
pub fn Scoop.fill(edit self, edit stall: Stall, sack: Sack) {
  held = stall.grains.ledger.blend_in(:scoop)
  if Spice.all.any(spice => (held.of(spice) > 0) != sack.recipe().has(spice)) {
    stall.grains.sweep(:scoop)
  }

  (@work, @has_leftovers) = (Work.filling(sack), true)
}

// Leftovers go back to their sack too, or they'd be added to a heap that has been measured.
pub fn Scoop.start(edit self, edit stall: Stall, flow: Flow) {
  if flow != :pour and replace(edit @has_leftovers, false) { stall.grains.sweep(:scoop) }
  @work = :flowing(Flowing { flow })
}

pub fn Scoop.let_go(edit self) {
  if edit @work is :flowing(flowing) { flowing.is_held = false }
}

// Brings the scoop's lip toward `at`, and gets on with its work.
pub fn Scoop.step(edit self, edit stall: Stall, at: Vec2, seconds: F32) {
  goal = @goal(stall, at)
  stall.scoop = Hold {
    ..goal,
    pose: stall.scoop.pose.toward(goal.pose, seconds * 16, about: scoop_lip),
  }

  if (stall.scoop.pose.to_stage(scoop_lip) - goal.pose.to_stage(scoop_lip)).length() > 45 { return }

  is_done = match edit @work {
    :idle => false
    :filling(sack) => not add_from(sack, edit stall)
    :flowing(flowing) => not flowing.run(edit stall, at, seconds)
  }

  if is_done { @work = :idle }
}

// The emptier the scoop is, the further it has to tilt to pour.
fn Scoop.goal(self, stall: Stall, at: Vec2) -> Hold {
  fullness = F32(stall.grains.load(:scoop)) / F32(capacity)
  (lip, angle, shake) = match @work {
    :idle => (at, F32(0), F32(0))
    :filling(sack) =>
      (sack.mouth() + vec2(-40, -28 - fullness * 30), (fullness - 1) * 0.5, F32(0.5))
    :flowing(Flowing { flow: :gather(_), seconds, .. }) =>
      (at + vec2(sin(seconds * 14) * 3, 0), F32(-0.16), F32(0.3))
    :flowing(Flowing { flow: :pour, .. }) =>
      (clear_of_heaps(stall, at), fullness * 0.6 - 0.95, F32(0.9))
  }

  Hold { pose: Pose.holding(scoop_lip, lip, angle), shake, is_open: false }
}

// Raises a point so that there's room to pour from it.
fn clear_of_heaps(stall: Stall, at: Vec2) -> Vec2 {
  if at.y > counter_y + 20 { return at }
  if abs(at.x - jar_stand.x) < Vessel.jar.half_width + 20 {
    return vec2(
      at.x.clamp(jar_stand.x - 30, jar_stand.x + 55),
      min(at.y, jar_stand.y - jar_height - 24),
    )
  }

  vessel = if stall.pan_under(at) is some(side) { pan(side) } else { Vessel.counter }
  vec2(at.x, min(at.y, stall.surface_at(vessel, at.x).y - 36))
}

// Returns false once the scoop is full or the sack is empty.
fn add_from(sack: Sack, edit stall: Stall) -> Bool {
  (before, recipe) = (stall.grains.load(:scoop), sack.recipe())
  for spice in recipe {
    room = (capacity - stall.grains.load(:scoop)) / spice.carats
    stall.grains.scoop_from_sack(
      spice,
      min(room, fill_per_step / recipe.size / spice.carats).clamp(0, capacity),
    )
  }

  stall.grains.load(:scoop) > before
}

// Returns false once the flow has ended.
fn Flowing.run(edit self, edit stall: Stall, at: Vec2, seconds: F32) -> Bool {
  @seconds += seconds
  @credit += rate(@seconds, stall, at) * seconds
  while @credit > 0 {
    moved = match @flow {
      :pour => stall.grains.pour()
      :gather(_) if stall.grains.load(:scoop) >= capacity => none
      :gather(vessel) if not is_within_reach(stall, vessel, at) => none
      :gather(vessel) => stall.grains.scoop_from_heap(vessel, at)
    }

    @credit -= F32((moved else return false).carats)
  }

  @is_held
}

// The scoop goes on taking as a heap shrinks away from it, but not once it's been carried off.
fn is_within_reach(stall: Stall, vessel: Vessel, at: Vec2) -> Bool {
  abs(stall.grains.pose(vessel).to_local(at).x) < vessel.half_width + 10
    and stall.surface_at(vessel, at.x).y - at.y < 160
}

// In carats a second. It builds up as the press goes on, but a hand eases off as the beam nears
// level.
fn rate(held_for: F32, stall: Stall, at: Vec2) -> F32 {
  steady = smoothstep(0.2, 0.3, held_for) * 20 + smoothstep(0.2, 1.1, held_for) * 230
  side = stall.pan_under(at) else return steady
  if stall.load(side.other) == 0 { return steady }
  min(steady, 14 + abs(F32(stall.lack(side) - stall.falling())) * 1.7)
}
