// Carrying a pan, and tipping it into the jar or back into a sack.
import shading { Vec2, smoothstep, vec2 }
import ../layout { counter_y }
import ../motion/balance { pan_depth, pan_radius }
import ../motion/jar { pan_spout, tipping_reach }
import ../motion/pose { Pose }
import ../motion/sacks { sack_at }
import ../motion/stall { Stall }
import ../motion/vessels { jar_stand, pan }
import ../rules/weights { Brass, Side }

const lip: Vec2 = vec2(pan_radius, -pan_depth)

// Anything to the right of this is at the jar.
const jar_side: F32 = jar_stand.x - tipping_reach

// `grip` is the point of the pan that's held, and `from` is where that was picked up. `spout` is
// where its lip goes to pour. A pan that's let go at a spout is tipped until it's empty.
pub type Carry {
  pub readonly side: Side,
  grip: Vec2,
  from: Vec2,
  spout: Vec2? = none,
  tipped_for: F32 = 0,
  pub readonly is_held: Bool = true,
}

// Any brass in the pan goes back on the counter.
pub fn Carry.begin(edit stall: Stall, side: Side, at: Vec2) -> Carry {
  for brass in Brass.all {
    if stall.weights.spot(brass) == :pan(side) { stall.move_weight(brass, :rack) }
  }

  Carry { side, grip: stall.balance.pan_pose(side).to_local(at), from: at }
}

pub fn Carry.let_go(edit self, at: Vec2) {
  @aim(at)
  @is_held = false
}

fn Carry.aim(edit self, at: Vec2) {
  spout = @spout_for(at)
  if spout != @spout { (@spout, @tipped_for) = (spout, 0) }
}

// A pan that's pulled away from the jar in mid-tip may go on spilling, until its lip is clear.
pub fn may_spill_into_jar(stall: Stall, side: Side) -> Bool {
  pose = stall.balance.pans[Int(side)].lifted else return false
  stall.grains.load(pan(side)) > 0 and pose.to_stage(lip).x > jar_side
}

// A pan can swing so near the jar that it has to be dragged some way, or a click would tip it.
fn Carry.spout_for(self, at: Vec2) -> Vec2? {
  if sack_at(at) is some(sack) { return vec2(sack.mouth().x - 20, counter_y + 50) }
  if at.x > max(jar_side, @from.x + 30) and at.y < counter_y { pan_spout } else { none }
}

// Returns false once the pan is ready to go back in its chains.
pub fn Carry.step(edit self, edit stall: Stall, at: Vec2, seconds: F32) -> Bool {
  if @is_held { @aim(at) }
  pose = stall.balance.pan_pose(@side)
  stall.tipping = smoothstep(0.7, 2.2, @tipped_for) * 0.95
  spout = @spout else {
    stall.balance.carry(@side, pose.toward(Pose.holding(@grip, at, 0), seconds * 12, about: lip))
    return @is_held
  }

  // It stays level until its lip is in place.
  if (pose.to_stage(lip) - spout).length() < 12 { @tipped_for += seconds }
  goal = Pose.holding(lip, spout, smoothstep(-0.2, 1.9, @tipped_for) * 1.15 - 0.03)
  stall.balance.carry(@side, pose.toward(goal, seconds * 9, about: lip))
  @is_held or stall.grains.load(pan(@side)) > 0
}
