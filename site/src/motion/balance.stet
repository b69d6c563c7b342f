// The scales: a beam on a post, and a pan that hangs by chains from each end.
import shading { Vec2, abs, direction, vec2 }
import ../rules/weights { Side }
import ./pose { Pose }

pub const pivot: Vec2 = vec2(590, 178)
pub const arm: F32 = 235

// From a hook to the bottom of its pan.
pub const drop: F32 = 372

pub const pan_radius: F32 = 160
pub const pan_depth: F32 = 40

// What an empty pan weighs, in carats.
const pan_carats: F32 = 420

pub const widest_angle: F32 = 0.17

// The beam leans half as far as it can when the pans differ by this many carats.
const half_lean: F32 = 55

// What's in a pan. `moment` is the sum of each weight times its distance right of the middle.
pub data Load { carats: Int = 0, moment: Int = 0 }

// `lifted` is where the pan is while it's out of its chains.
pub data Pan { swing: F32 = 0, swing_speed: F32 = 0, lifted: Pose? = none }

// Angles are clockwise, so the beam's is positive when the right pan is lower.
pub type Balance {
  pub readonly angle: F32 = 0,
  spin: F32 = 0,
  pub readonly pans: [Pan; 2] = [Pan {}, Pan {}],
}

pub fn Balance.new() -> Balance { Balance {} }

pub fn outward(side: Side) -> F32 {
  if side == :left { -1 } else { 1 }
}

// The height of a pan's floor, above its lowest point.
pub fn pan_floor(x: F32) -> F32 { pan_depth * (x / pan_radius) * (x / pan_radius) }

// Where the beam comes to rest when the right pan is heavier by this many carats. It's steepest
// about level, so that the last few grains can be seen to count.
pub fn resting_angle(difference: Int) -> F32 {
  widest_angle * F32(difference) / (abs(F32(difference)) + half_lean)
}

pub fn Balance.hook(self, side: Side) -> Vec2 { pivot + direction(@angle) * (arm * outward(side)) }

// Where the chains would hold the pan.
pub fn Balance.cradle(self, side: Side) -> Pose {
  Pose.holding(vec2(0, -drop), @hook(side), @pans[Int(side)].swing)
}

pub fn Balance.pan_pose(self, side: Side) -> Pose { @pans[Int(side)].lifted else @cradle(side) }

pub fn Balance.has_both_pans(self) -> Bool { @pans.all(pan => pan.lifted is none) }

// Lifts a pan out of its chains, or keeps it out, and puts it here.
pub fn Balance.carry(edit self, side: Side, pose: Pose) { @pans[Int(side)].lifted = pose }

// Brings a pan some of the way back, and hangs it up once it's there.
pub fn Balance.bring_back(edit self, side: Side, seconds: F32) {
  pose = copy @pans[Int(side)].lifted else return
  home = @cradle(side)
  edit pan = @pans[Int(side)]
  if (pose.at - home.at).length() + abs(pose.angle - home.angle) * 100 > 4 {
    pan.lifted = pose.toward(home, seconds * 9)
  } else {
    pan.lifted = none
    pan.swing_speed += (pose.at - home.at).normalize_or_zero().x * 0.06
  }
}

// Something has landed in a pan, at x from its middle, with this much momentum in carats.
pub fn Balance.knock(edit self, side: Side, x: F32, momentum: Vec2) {
  @spin += momentum.y * outward(side) * 0.0000016
  @pans[Int(side)].swing_speed += (momentum.y * x / drop - momentum.x) * 0.0000022
}

pub fn Balance.step(edit self, loads: [Load; 2], seconds: F32) {
  for k, load in loads { @pans[k].step(load, seconds) }

  // The beam is latched while a pan is away, so that the other isn't dropped.
  if not @has_both_pans() {
    @spin = 0
    return
  }

  // A slide swings its pan, and the swing tugs at the beam until it has died away.
  tug = (@pans[0].swing_speed + @pans[1].swing_speed) * 1.6
  lean = resting_angle(loads[1].carats - loads[0].carats) - @angle
  @spin += (lean * 26 + tug - @spin * 4.2) * seconds
  @angle += @spin * seconds

  // As the beam tips, its hooks move inward and leave the pans behind.
  for k in 0..2 {
    @pans[k].swing_speed += @spin * @angle * (F32(k) * 2 - 1) * seconds * -9
  }
}

// A pan swings until its center of weight is under the hook.
fn Pan.step(edit self, load: Load, seconds: F32) {
  resting = if @lifted is none {
    F32(load.moment) / ((pan_carats + F32(load.carats)) * drop)
  } else {
    0
  }

  @swing_speed += ((resting - @swing) * 9 - @swing_speed * 1.5) * seconds
  @swing += @swing_speed * seconds
}
