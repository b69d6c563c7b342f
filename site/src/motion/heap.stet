// A heap is a pile at rest, and the grains that are rolling over it. Everything here is in the
// vessel's own frame, so a tilt is just gravity that pulls to one side.
import random { Rng }
import shading { abs }
import ./friction { Pull, creep, roll, top_speed, way_to_slip }
import ./habits { habits }
import ./pile { Lying, Pile, Tag }
import ./slide { Rolling, Slide, Stripe, copies_among }

// `still_under` is the pull under which nothing was found to slip, if nothing has changed since.
pub type Heap {
  pub readonly pile: Pile,
  pub readonly rolling: List<Rolling> = [],
  still_under: Pull? = none,
  stripe: Stripe? = none,
}

// How many times a grain is in the heap, lying or rolling.
pub spec fn Heap.copies(self, tag: Tag) -> Int { @pile.copies(tag) + copies_among(@rolling, tag) }

// The two heaps have the same grains, however they're arranged, and are in the same kind of vessel.
spec fn is_rearranged(heap: Heap, before: Heap) -> Bool {
  heap.pile.has_walls == before.pile.has_walls
    and every tag: Tag { heap.copies(tag) == before.copies(tag) }
}

pub fn Heap.new(floor: [F32], has_walls: Bool = false) -> Heap {
  claim every tag: Tag { result.copies(tag) == 0 }
  claim result.pile.has_walls == has_walls

  Heap { pile: Pile.new(floor, has_walls) }
}

pub fn Heap.add(edit self, grain: Rolling) {
  claim every tag: Tag {
    @copies(tag) == (old self).copies(tag) + grain.piece.copies(tag)
  }

  claim @pile.has_walls == old @pile.has_walls

  @rolling.push(grain)
}

// Moves the heap on, and returns the grains that went over its edge.
pub fn Heap.step(edit self, pull: Pull, seconds: F32, edit rng: Rng) -> List<Rolling> {
  claim every tag: Tag {
    @copies(tag) + copies_among(result, tag) == (old self).copies(tag)
  }

  claim @pile.has_walls == old @pile.has_walls
  claim if @pile.has_walls { result.is_empty() }

  if not @is_still(pull) { @start_slides(pull) }
  if @rolling.is_empty() { return [] }

  slide = Slide.of(@rolling, @pile)
  @stripe = slide.next_stripe(@stripe)
  var fallen = List<Rolling>()
  was_rolling = replace(edit @rolling, [])
  for k, moving in was_rolling {
    invariant every tag: Tag {
      @copies(tag) + copies_among(fallen, tag) + copies_among(was_rolling[k..], tag)
        == (old self).copies(tag)
    }

    var grain = moving
    has_stopped = roll(@pile, edit grain, slide, pull, seconds, edit rng)
    if not @pile.has_walls and abs(grain.x) > @pile.half_width() {
      fallen.push(grain)
    } else if has_stopped and (pull.shake > 0 or @joins_stripe(grain)) {
      @pile.lay(grain.piece, grain.x, footing: slide.footing(grain.piece.spice))
      @still_under = none
    } else {
      @rolling.push(grain)
      @drag_along(grain, pull, edit rng)
    }
  }

  fallen
}

// Only one spice settles at a time, unless shaking keeps them mixed.
fn Heap.joins_stripe(edit self, grain: Rolling) -> Bool {
  if edit @stripe is not some(stripe) or stripe.spice != grain.piece.spice { return false }
  stripe.area += habits(stripe.spice).area()
  true
}

fn Heap.is_still(self, pull: Pull) -> Bool {
  before = @still_under else return false
  abs(before.down.x - pull.down.x) < 0.004 and pull.shake <= before.shake
}

// A pinned grain stays where it is, unless it's round enough to roll out from underneath, or is
// shaken hard.
fn Heap.start_slides(edit self, pull: Pull) {
  claim is_rearranged(self, old self)

  @still_under = pull
  for column in 0..@pile.tops.size {
    grain = @pile.top_grain(column) else continue
    habit = habits(grain.piece.spice)
    can_move = habit.is_round() or pull.shake > 0.8 or @pile.cover_of(grain) is none
    if can_move { @loosen(grain, habit.slip, pull) }
  }
}

// A passing grain knocks loose one that's only just holding, so a small slip grows into a slide.
fn Heap.drag_along(edit self, passing: Rolling, pull: Pull, edit rng: Rng) {
  claim is_rearranged(self, old self)

  if not rng.chance(F64(abs(passing.speed) / top_speed) * 0.3) { return }
  grain = @pile.free_grain(@pile.column_at(passing.x)) else return
  if grain.piece.spice != passing.piece.spice { return }
  habit = habits(grain.piece.spice)
  @loosen(grain, habit.rest + (habit.slip - habit.rest) * 0.5, pull)
}

fn Heap.loosen(edit self, grain: Lying, grip: F32, pull: Pull) {
  heading = way_to_slip(@pile, grain, grip, pull)
  if heading != 0 { @set_rolling(grain, heading * creep) }
}

// Whatever lies on the grain goes with it.
fn Heap.set_rolling(edit self, grain: Lying, speed: F32) {
  claim is_rearranged(self, old self)

  while @pile.cover_of(grain) is some(cover) { @set_rolling(cover, speed) }
  lifted = @lift(grain)
  @rolling.push(Rolling { ..lifted, speed })
}

fn Heap.lift(edit self, grain: Lying) -> Rolling {
  proved require @pile.is_uncovered(grain)

  @pile.lift(grain)
  @still_under = none
  Rolling.of(grain)
}

// Takes a loose grain from about x. Higher grains are favored, so digging leaves a steep notch and
// not a shaft.
pub fn Heap.take_near(edit self, x: F32) -> Rolling? {
  claim every tag: Tag {
    (old self).copies(tag) - @copies(tag)
      == if result is some(grain) { grain.piece.copies(tag) } else { 0 }
  }

  claim @pile.has_walls == old @pile.has_walls

  var nearest: Lying? = none, least = F32.max_value()
  for column in 0..@pile.tops.size {
    grain = @pile.free_grain(column) else continue
    distance = abs(grain.x - x) - grain.base * 0.3
    if distance < least { (nearest, least) = (grain, distance) }
  }

  if nearest is some(grain) { @lift(grain) } else { @rolling.pop() }
}

pub fn Heap.take_all(edit self) -> List<Rolling> {
  claim every tag: Tag {
    @copies(tag) == 0 and copies_among(result, tag) == (old self).copies(tag)
  }

  claim @pile.has_walls == old @pile.has_walls

  all = @rolling + @pile.grains().map(grain => Rolling.of(grain))
  self = Heap.new(copy @pile.floor, has_walls: @pile.has_walls)
  all
}

// The sum of each grain's weight times its distance right of the middle.
pub fn Heap.moment(self) -> Int {
  @pile.moment + @rolling.sum(grain => grain.piece.moment_at(grain.x))
}
