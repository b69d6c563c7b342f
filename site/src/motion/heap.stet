// A heap is a pile at rest, and the grains that are rolling over it. Everything here is in the
// vessel's own frame, so a tilt is just gravity that pulls to one side.
import random { Rng }
import shading { Vec2, abs, sign, vec2 }
import ./habits { gravity, habits }
import ./pile { Lying, Pile }
import ./slide { Rolling, Slide, Stripe }

const top_speed: F32 = 230

// A grain that's just been disturbed starts at this speed.
const creep: F32 = 14

// `down` is gravity's direction. `shake` runs from 0 to 1, and loosens the grains' hold.
pub data Pull { down: Vec2 = vec2(0, 1), shake: F32 = 0 }

// `still_under` is the pull under which nothing was found to slip, if nothing has changed since.
pub type Heap {
  pub readonly pile: Pile,
  pub readonly rolling: List<Rolling> = [],
  still_under: Pull? = none,
  stripe: Stripe? = none,
}

pub fn Heap.new(floor: [F32], has_walls: Bool = false) -> Heap {
  Heap { pile: Pile.new(floor, has_walls) }
}

pub fn Heap.add(edit self, grain: Rolling) { @rolling.push(grain) }

// Moves the heap on, and returns the grains that went over its edge.
pub fn Heap.step(edit self, pull: Pull, seconds: F32, edit rng: Rng) -> List<Rolling> {
  if not @is_still(pull) { @start_slides(pull) }
  if @rolling.is_empty() { return [] }

  slide = Slide.of(@rolling, @pile)
  @stripe = slide.next_stripe(@stripe)
  var fallen = List<Rolling>()
  for moving in replace(edit @rolling, []) {
    var grain = moving
    has_stopped = @roll(edit grain, slide, pull, seconds, edit rng)
    if abs(grain.x) > @pile.half_width() {
      fallen.push(grain)
    } else if has_stopped and edit @stripe is some(stripe) and stripe.spice == grain.piece.spice {
      stripe.area += habits(stripe.spice).area()
      @pile.lay(grain.piece, grain.x)
      @still_under = none
    } else {
      @rolling.push(grain)
      @drag_along(grain, pull, edit rng)
    }
  }

  fallen
}

fn Heap.is_still(self, pull: Pull) -> Bool {
  before = @still_under else return false
  abs(before.down.x - pull.down.x) < 0.004 and pull.shake <= before.shake
}

// How hard a grain is drawn down a slope, as a share of gravity, once friction is taken off.
fn net_pull(gradient: F32, heading: F32, grip: F32, pull: Pull) -> F32 {
  way = vec2(heading, gradient).normalize_or_zero()
  pressing = way.cross(pull.down) * heading
  way.dot(pull.down) - grip * (1 - pull.shake) * max(pressing, 0)
}

// The way that a grain at rest would go if it had this much grip, or 0 if it would stay.
fn Heap.way_to_slip(self, grain: Lying, grip: F32, pull: Pull, crowding: F32 = 0) -> F32 {
  spice = grain.piece.spice
  left = @pile.gradient(spice, grain.first, grain.base, -1) - crowding
  right = @pile.gradient(spice, grain.first, grain.base, 1) + crowding

  // However well a grain sticks, it can't balance on a spike.
  held_by = grain.footing
    * if min(left, right) > 0.4 { min(grip, habits(spice).rest) } else { grip }
  (to_left, to_right) = (net_pull(left, -1, held_by, pull), net_pull(right, 1, held_by, pull))
  if max(to_left, to_right) <= 0.01 { 0 } else if to_left > to_right { -1 } else { 1 }
}

// A pinned grain stays where it is, unless it's round enough to roll out from underneath, or is
// shaken hard.
fn Heap.start_slides(edit self, pull: Pull) {
  @still_under = pull
  for column in 0..@pile.tops.size {
    grain = @pile.top_grain(column) else continue
    habit = habits(grain.piece.spice)
    can_move = habit.is_round() or pull.shake > 0.8 or @pile.cover_of(grain) is none
    if can_move { @loosen(grain, habit.slip, pull) }
  }
}

// A passing grain knocks loose one that's only just holding, so a small slip grows into a slide.
fn Heap.drag_along(edit self, passing: Rolling, pull: Pull, edit rng: Rng) {
  if not rng.chance(F64(abs(passing.speed) / top_speed) * 0.3) { return }
  grain = @pile.free_grain(@pile.column_at(passing.x)) else return
  if grain.piece.spice != passing.piece.spice { return }
  habit = habits(grain.piece.spice)
  @loosen(grain, habit.rest + (habit.slip - habit.rest) * 0.5, pull)
}

fn Heap.loosen(edit self, grain: Lying, grip: F32, pull: Pull) {
  heading = @way_to_slip(grain, grip, pull)
  if heading != 0 { @set_rolling(grain, heading * creep) }
}

// Whatever lies on the grain goes with it.
fn Heap.set_rolling(edit self, grain: Lying, speed: F32) {
  while @pile.cover_of(grain) is some(cover) { @set_rolling(cover, speed) }
  lifted = @lift(grain)
  @rolling.push(Rolling { ..lifted, speed })
}

fn Heap.lift(edit self, grain: Lying) -> Rolling {
  @pile.lift(grain)
  @still_under = none
  Rolling { piece: grain.piece, x: grain.x, base: grain.base, speed: 0 }
}

// Moves one grain, and returns true if it has come to rest.
fn Heap.roll(
  self,
  edit grain: Rolling,
  slide: Slide,
  pull: Pull,
  seconds: F32,
  edit rng: Rng,
) -> Bool {
  habit = habits(grain.piece.spice)
  here = @pile.place(grain.piece, grain.x)
  column = @pile.column_at(grain.x)
  crowding = slide.gradient(column)
  grain.hop(here.base, seconds, edit rng)

  if grain.speed == 0 {
    grain.speed = creep * @way_to_slip(here, habit.slip, pull, crowding: crowding)
    return grain.speed == 0 and grain.base < here.base + habit.thickness
  }

  heading = sign(grain.speed)
  gradient = @pile.gradient(grain.piece.spice, here.first, here.base, heading) + crowding * heading
  grip = habit.rest * here.footing * F32(0.4 + 1.2 * rng.float())
  gain = net_pull(gradient, heading, grip, pull) * gravity - habit.drag * abs(grain.speed)
  speed = if gradient < -100 { 0 } else { (abs(grain.speed) + gain * seconds).clamp(0, top_speed) }
  grain.speed = speed * heading

  travel = grain.speed * seconds / min(vec2(1, gradient).length(), 2.5)
  grain.x += travel
  if @pile.has_walls {
    grain.x = grain.x.clamp(-@pile.half_width(), @pile.half_width())
  }

  grain.piece.turn += travel / habit.thickness * (habit.bounce * 4 + 0.2)
  false
}

// Takes the loose grain that's nearest to a place, if there is one.
pub fn Heap.take_near(edit self, x: F32, height: F32) -> Rolling? {
  var nearest: Lying? = none, least = F32.max_value()
  for column in 0..@pile.tops.size {
    grain = @pile.free_grain(column) else continue
    distance = vec2(grain.x - x, grain.base - height).length()
    if distance < least { (nearest, least) = (grain, distance) }
  }

  if nearest is some(grain) { @lift(grain) } else { @rolling.pop() }
}

pub fn Heap.take_all(edit self) -> List<Rolling> {
  var all = copy @rolling
  @pile.each_grain(grain => all.push(Rolling {
    piece: grain.piece,
    x: grain.x,
    base: grain.base,
    speed: 0,
  }))

  self = Heap.new(copy @pile.floor, has_walls: @pile.has_walls)
  all
}

// The sum of each grain's weight times its distance right of the middle.
pub fn Heap.moment(self) -> Int {
  @pile.moment + @rolling.sum(grain => grain.piece.moment_at(grain.x))
}
