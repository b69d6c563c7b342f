// Whether one grain holds or slips, and how it moves over a pile when it does.
import random { Rng }
import shading { Vec2, abs, sign, vec2 }
import ./habits { gravity, habits }
import ./pile { Lying, Pile, wall_gradient }
import ./slide { Rolling, Slide }

pub const top_speed: F32 = 230

// A grain that's just been disturbed starts at this speed.
pub const creep: F32 = 14

// `down` is gravity's direction. `shake` runs from 0 to 1, and loosens the grains' hold.
pub data Pull { down: Vec2 = vec2(0, 1), shake: F32 = 0 }

// How hard a grain is drawn down a slope, as a share of gravity, once friction is taken off.
fn net_pull(gradient: F32, heading: F32, grip: F32, pull: Pull) -> F32 {
  way = vec2(heading, gradient).normalize_or_zero()
  pressing = way.cross(pull.down) * heading
  way.dot(pull.down) - grip * (1 - pull.shake) * max(pressing, 0)
}

// The way that a grain at rest would go if it had this much grip, or 0 if it would stay.
pub fn way_to_slip(pile: Pile, grain: Lying, grip: F32, pull: Pull, crowding: F32 = 0) -> F32 {
  spice = grain.piece.spice
  left = pile.gradient(spice, grain.first, grain.base, -1) - crowding
  right = pile.gradient(spice, grain.first, grain.base, 1) + crowding

  // However well a grain sticks, it can't balance on a spike.
  held_by = grain.footing
    * if min(left, right) > 0.4 { min(grip, habits(spice).rest) } else { grip }
  (to_left, to_right) = (net_pull(left, -1, held_by, pull), net_pull(right, 1, held_by, pull))
  if max(to_left, to_right) <= 0.01 { 0 } else if to_left > to_right { -1 } else { 1 }
}

// Moves one grain, and returns true if it has come to rest.
pub fn roll(
  pile: Pile,
  edit grain: Rolling,
  slide: Slide,
  pull: Pull,
  seconds: F32,
  edit rng: Rng,
) -> Bool {
  claim grain.piece.tag() == old grain.piece.tag()

  habit = habits(grain.piece.spice)
  here = pile.place(grain.piece, grain.x, footing: slide.footing(grain.piece.spice))
  crowding = slide.gradient(pile.column_at(grain.x))
  grain.hop(here.base, seconds, edit rng)

  if grain.speed == 0 {
    grain.speed = creep * way_to_slip(pile, here, habit.slip, pull, crowding: crowding)
    return grain.speed == 0 and grain.base < here.base + habit.thickness
  }

  heading = sign(grain.speed)
  gradient = pile.gradient(grain.piece.spice, here.first, here.base, heading) + crowding * heading

  // The surface is rough, so its grip varies from one moment to the next.
  grip = habit.rest * here.footing * F32(0.4 + 1.2 * rng.float())
  gain = net_pull(gradient, heading, grip, pull) * gravity - habit.drag * abs(grain.speed)
  speed = if gradient < wall_gradient / 2 {
    0
  } else {
    (abs(grain.speed) + gain * seconds).clamp(0, top_speed)
  }

  grain.speed = speed * heading

  travel = grain.speed * seconds / min(vec2(1, gradient).length(), 2.5)
  grain.x += travel
  if pile.has_walls {
    grain.x = grain.x.clamp(-pile.half_width(), pile.half_width())
  }

  grain.piece.turn += travel / habit.thickness * (habit.bounce * 4 + 0.2)
  false
}
