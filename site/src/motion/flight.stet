// A grain in the air.
import random { Rng }
import shading { Vec2, abs, vec2 }
import ../layout
import ./habits { gravity }
import ./jar { falling_reach, inner_reach, is_near_jar, mouth_reach, rim_y }
import ./pile { Piece }
import ./sacks { Sack, mouth_y, sack_radius }
import ./vessels { jar_stand }

// A grain that's `homeward` has been tossed back to its sack, and nothing catches it on the way.
// One that's `in_jar` has gone in at the jar's mouth, and not just past the glass.
pub type Course = loose | in_jar | homeward

pub data Flying { piece: Piece, at: Vec2, velocity: Vec2, course: Course = :loose }

pub fn Flying.fall(edit self, seconds: F32, jar_has_room: Bool = true) {
  could_enter = jar_has_room and @at.y <= rim_y
  @at += @velocity * seconds + vec2(0, gravity * seconds * seconds / 2)
  @velocity.y += gravity * seconds
  @piece.turn += (@velocity.x * 0.02 + F32(@piece.id % 7 - 3)) * seconds

  is_below_mouth = @at.y > rim_y
  is_over_jar = is_near_jar(@at.x, mouth_reach)
  if @course == :loose and could_enter and is_below_mouth and is_over_jar { @course = :in_jar }
  if @course == :in_jar and not is_below_mouth { @course = :loose }

  if @course == :in_jar {
    @keep_within(jar_stand.x, inner_reach)
  } else {
    @keep_within(layout.stage.x / 2, layout.stage.x / 2 - 3)
  }
}

fn Flying.keep_within(edit self, middle: F32, half_width: F32) {
  if abs(@at.x - middle) <= half_width { return }
  @at.x = @at.x.clamp(middle - half_width, middle + half_width)
  @velocity.x *= -0.3
}

// Whether it's in the jar or over its mouth, or will be by the time that it comes down that far.
pub fn Flying.is_bound_for_jar(self) -> Bool {
  if @course != :loose { return @course == :in_jar }
  height = rim_y - @at.y
  speed_squared = @velocity.y * @velocity.y + 2 * gravity * height
  if height < 0 and (@velocity.y >= 0 or speed_squared < 0) { return false }

  down_at = @at.x + @velocity.x * (speed_squared.sqrt() - @velocity.y) / gravity
  is_near_jar(@at.x, falling_reach) or is_near_jar(down_at, falling_reach)
}

pub fn Flying.is_down_among_sacks(self) -> Bool { @at.y >= mouth_y and @velocity.y > 0 }

pub fn Flying.is_over_own_sack(self) -> Bool {
  abs(@at.x - Sack.pure(@piece.spice).mouth().x) < sack_radius
}

// Throws the grain in an arc that ends in its own sack.
pub fn Flying.toss_home(edit self, edit rng: Rng) {
  goal = Sack.pure(@piece.spice).mouth() + vec2(F32(rng.float()) * 60 - 30, 0)
  seconds = 0.4 + (goal - @at).length() * 0.0005 + F32(rng.float()) * 0.35
  @velocity = (goal - @at) / seconds - vec2(0, gravity * seconds / 2)
  @course = :homeward
}
