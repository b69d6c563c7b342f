// Working the scoop: filling it at a sack, taking from a heap, and pouring.
import shading { Vec2, abs, sin, smoothstep, vec2 }
import ../layout { counter_y }
import ../motion/grains { Hold }
import ../motion/jar { drift, is_near_jar, pouring_reach, scoop_spout }
import ../motion/pose { Pose }
import ../motion/sacks { Sack }
import ../motion/stall { Stall }
import ../motion/vessels { Vessel, pan, scoop_lip }
import ../rules/spices { Spice }

// What the scoop holds, in carats. No amount that's asked for is near enough to this for a scoopful
// of one spice to pass.
pub const capacity = 460

const fill_per_step = 20

// The scoop gets to work once its lip is this near to where it's wanted.
const near: F32 = 45

// How far to either side it gathers from the counter, which is half of its own length.
const reach_columns = 20

// A press that's shorter than this is a tap.
const tap_seconds: F32 = 0.2

pub type Flow = pour | gather(Vessel)

// Each press `is_owed` one grain, so a tap moves just that. `credit` is the weight that's due to
// move for holding on. A flow that's been let go stays where it was, until it owes nothing.
data Flowing {
  flow: Flow,
  is_owed: Bool = true,
  seconds: F32 = 0,
  credit: F32 = 0,
  let_go_at: Vec2? = none,
}

type Work = idle | filling(Sack) | flowing(Flowing)

// The scoop `has_leftovers` if what's in it came from a sack, or was there as a weighing ended.
pub type Scoop { work: Work = :idle, has_leftovers: Bool = false }

pub fn Scoop.new() -> Scoop { Scoop {} }

pub fn Scoop.is_idle(self) -> Bool { @work is :idle }

pub fn Scoop.is_filling(self) -> Bool { @work is :filling(_) }

// Any other spice that's in the scoop goes back to its sack first.
pub fn Scoop.fill(edit self, edit stall: Stall, sack: Sack) {
  held = stall.grains.ledger.blend_in(:scoop)
  if Spice.all.any(spice => (held.of(spice) > 0) != sack.recipe().has(spice)) {
    stall.grains.sweep(:scoop)
  }

  (@work, @has_leftovers) = (Work.filling(sack), true)
}

pub fn Scoop.count_as_leftovers(edit self) { @has_leftovers = true }

// Leftovers go back to their sack too, or they'd be added to a heap that has been measured.
pub fn Scoop.start(edit self, edit stall: Stall, flow: Flow) {
  if flow != :pour and replace(edit @has_leftovers, false) { stall.grains.sweep(:scoop) }
  @work = :flowing(Flowing { flow })
}

// Presses can come more quickly than the scoop does. This does at once whatever the last is owed.
pub fn Scoop.catch_up(edit self, edit stall: Stall) {
  match copy @work {
    :filling(sack) => while add_from(sack, edit stall) {}
    :flowing(Flowing { flow, is_owed: true, let_go_at: some(at), .. }) => {
      stall.grains.hold_scoop(@goal(stall, at))
      _ = move_grain(flow, edit stall, at)
    }
    :flowing(_) | :idle => {}
  }

  @work = :idle
}

pub fn Scoop.let_go(edit self, at: Vec2) {
  if edit @work is :flowing(flowing) and flowing.let_go_at is none { flowing.let_go_at = at }
}

// Unlike letting go, this gives up any grain that's still owed.
pub fn Scoop.stop_pouring(edit self) {
  if @work is :flowing(Flowing { flow: :pour, .. }) { @work = :idle }
}

// A grain is about to leave the scoop for the jar.
pub fn Scoop.is_pouring_into_jar(self, stall: Stall, hand_at: Vec2) -> Bool {
  :flowing(Flowing { flow: :pour, let_go_at, .. }) = @work else return false
  at = let_go_at else hand_at
  stall.grains.load(:scoop) > 0
    and (vessel_under(stall, at) == :jar or vessel_under(stall, at - vec2(drift, 0)) == :jar)
}

// Brings the scoop's lip toward the hand, and gets on with its work.
pub fn Scoop.step(edit self, edit stall: Stall, hand_at: Vec2, seconds: F32) {
  at = if @work is :flowing(Flowing { let_go_at: some(left_at), .. }) { left_at } else { hand_at }
  (pose, goal) = (stall.grains.pose(:scoop), @goal(stall, at))
  next_pose = pose.toward(goal.pose, seconds * 16, about: scoop_lip)

  // It works before it moves, so a grain falls from where the lip was last seen.
  if lips_apart(next_pose, goal.pose) <= near {
    @do_work(edit stall, at, lips_apart(pose, goal.pose) < 6, seconds)
  }

  stall.grains.hold_scoop(Hold { ..goal, pose: next_pose })
}

fn Scoop.do_work(edit self, edit stall: Stall, at: Vec2, is_in_place: Bool, seconds: F32) {
  is_done = match edit @work {
    :idle => false
    :filling(sack) => not add_from(sack, edit stall)
    :flowing(flowing) => not flowing.run(edit stall, at, is_in_place, seconds)
  }

  if is_done { @work = :idle }
}

fn lips_apart(a: Pose, b: Pose) -> F32 { (a.to_stage(scoop_lip) - b.to_stage(scoop_lip)).length() }

// The emptier the scoop is, the further it has to tilt to pour.
fn Scoop.goal(self, stall: Stall, at: Vec2) -> Hold {
  fullness = F32(stall.grains.load(:scoop)) / F32(capacity)
  (lip, angle, shake) = match @work {
    :idle => (at, F32(0), F32(0))
    :filling(sack) =>
      (sack.mouth() + vec2(-40, -28 - fullness * 30), (fullness - 1) * 0.5, F32(0.5))
    :flowing(Flowing { flow: :gather(_), seconds, .. }) =>
      (at + vec2(sin(seconds * 14) * 3, 0), F32(-0.16), F32(0.3))
    :flowing(Flowing { flow: :pour, .. }) =>
      (clear_of_heaps(stall, at), fullness * 0.6 - 0.95, F32(0.9))
  }

  Hold { pose: Pose.holding(scoop_lip, lip, angle), shake, is_open: false }
}

// The vessel that a pour from here is meant for. There's none in front of the counter.
pub fn vessel_under(stall: Stall, at: Vec2) -> Vessel? {
  if at.y > counter_y + 20 { return none }
  if is_near_jar(at.x, pouring_reach) { return :jar }
  if stall.pan_under(at) is some(side) { pan(side) } else { Vessel.counter }
}

// Raises a point so that there's room to pour from it.
fn clear_of_heaps(stall: Stall, at: Vec2) -> Vec2 {
  vessel = vessel_under(stall, at) else return at
  if vessel == :jar { return scoop_spout(at) }
  vec2(at.x, min(at.y, stall.surface_at(vessel, at.x).y - 36))
}

// Returns false once the scoop is full or the sack is empty.
fn add_from(sack: Sack, edit stall: Stall) -> Bool {
  (before, recipe) = (stall.grains.load(:scoop), sack.recipe())
  for spice in recipe {
    room = (capacity - stall.grains.load(:scoop)) / spice.carats
    stall.grains.scoop_from_sack(
      spice,
      min(room, fill_per_step / recipe.size / spice.carats).clamp(0, capacity),
    )
  }

  stall.grains.load(:scoop) > before
}

// Returns false once the flow has ended.
fn Flowing.run(edit self, edit stall: Stall, at: Vec2, is_in_place: Bool, seconds: F32) -> Bool {
  @seconds += seconds

  // The first grain waits for the lip, or it would fall short. A hand that keeps moving isn't
  // waited for.
  if @flow == :pour and @is_owed and not is_in_place and @seconds < tap_seconds { return true }

  @credit += rate(@seconds, stall, at) * seconds
  while @is_owed or @credit > 0 {
    moved = move_grain(@flow, edit stall, at) else return false
    @credit -= F32(moved.carats)
    @is_owed = false
  }

  @let_go_at is none
}

// Says what the grain was, if there was one to move.
fn move_grain(flow: Flow, edit stall: Stall, at: Vec2) -> Spice? {
  match flow {
    :pour => stall.grains.pour()
    :gather(_) if stall.grains.load(:scoop) >= capacity => none
    :gather(vessel) if not is_within_reach(stall, vessel, at) => none
    :gather(vessel) => stall.grains.scoop_from_heap(vessel, at)
  }
}

// The scoop goes on taking as a heap shrinks away from it, but not once it's been carried off. A
// pan or the jar holds one heap, and the counter may hold several.
pub fn is_within_reach(stall: Stall, vessel: Vessel, at: Vec2) -> Bool {
  x = stall.grains.pose(vessel).to_local(at).x
  is_beside = if vessel == :counter {
    stall.grains.heap(vessel).pile.has_grains_near(x, reach_columns)
  } else {
    abs(x) < vessel.half_width + 10
  }

  is_beside and stall.surface_at(vessel, at.x).y - at.y < 160
}

// In carats a second. It builds up as the press goes on, but a hand eases off as the beam nears
// level.
fn rate(held_for: F32, stall: Stall, at: Vec2) -> F32 {
  steady =
    smoothstep(tap_seconds, 0.3, held_for) * 20 + smoothstep(tap_seconds, 1.1, held_for) * 230
  side = stall.pan_under(at) else return steady
  if stall.load(side.other) == 0 { return steady }
  min(steady, 14 + abs(F32(stall.lack(side) - stall.falling())) * 1.7)
}
