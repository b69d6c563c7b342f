// Everything on the counter that has weight: the scales, the brass, the scoop, the jar and the
// grains.
import shading { Vec2, abs, smoothstep, vec2 }
import ../layout { counter_y }
import ../rules/ledger { Place, weight_in }
import ../rules/weights { Brass, Side, Spot, Weights }
import ./balance { Balance, Load, pan_floor, pan_radius, resting_angle }
import ./grains { Grains, Hold, Landing }
import ./pose { Pose }
import ./vessels { Vessel, counter_middle, jar_stand, pan, scoop_lip, vessel_count }

// `size` is half the width and half the height of a weight's body. It stands at `rack_x` on the
// counter, or at `pan_x` from the middle of a pan.
pub data Shape { size: Vec2, rack_x: F32, pan_x: F32 }

pub table shape(brass: Brass) -> Shape {
  :small  => Shape { size: vec2(21, 17), rack_x: 32, pan_x: 70 }
  :medium => Shape { size: vec2(28, 24), rack_x: 88, pan_x: -56 }
  :large  => Shape { size: vec2(35, 31), rack_x: 158, pan_x: 10 }
}

pub const scoop_rest: Vec2 = vec2(720, counter_y - 55)

// `held_at` is where a weight in the hand is. Each of the `lags` is how far a weight still has to
// go to where it's been put. `tipping` is how hard a lifted pan is being shaken.
pub type Stall {
  pub balance: Balance = Balance.new(),
  pub grains: Grains,
  pub readonly weights: Weights,
  pub jar_at: Vec2 = jar_stand,
  pub is_jar_open: Bool = true,
  pub held_at: Vec2 = Vec2.zero(),
  pub tipping: F32 = 0,
  lags: [Vec2; 3] = [Vec2.zero(); 3],
}

pub fn Stall.new(provided: [Brass], seed: Int) -> Stall {
  grains = Grains.new([Hold { pose: Pose { at: Vec2.zero() } }; vessel_count], seed)
  var stall = Stall { grains, weights: Weights.new(provided) }
  stall.grains.hold_scoop(Hold { pose: Pose.holding(scoop_lip, scoop_rest, 0), is_open: false })
  _ = stall.step(0)
  stall
}

// The true weight in a pan, of spice and brass together.
pub fn Stall.load(self, side: Side) -> Int {
  spec place = if side == :left { Place.left_pan } else { Place.right_pan }
  claim result == weight_in(@grains.ledger.grains, place) + @weights.load(side)

  @grains.load(pan(side)) + @weights.load(side)
}

// How much a pan lacks, to match the other.
pub fn Stall.lack(self, side: Side) -> Int { @load(side.other) - @load(side) }

// How brightly the jewel on the gauge is lit, from 0 to 1. A level beam isn't enough, since one
// that's a few carats out swings through level as it settles.
pub fn Stall.jewel(self) -> F32 {
  claim result == 0 or (@load(:left) == @load(:right) > 0 and @balance.has_both_pans())

  if @load(:left) <= 0 or @lack(:left) != 0 or not @balance.has_both_pans() { return 0 }
  smoothstep(resting_angle(1), resting_angle(1) / 2, abs(@balance.angle))
}

// The weight that has been let fall and has yet to land.
pub fn Stall.falling(self) -> Int {
  @grains.flying.sum(grain => if grain.course == :homeward { 0 } else { grain.piece.spice.carats })
}

// The top of a vessel's heap, at about this distance across the stage.
pub fn Stall.surface_at(self, vessel: Vessel, x: F32) -> Vec2 {
  pose = @grains.pose(vessel)
  local_x = pose.to_local(vec2(x, pose.at.y - 40)).x
  pose.to_stage(vec2(local_x, -@grains.heap(vessel).pile.surface(local_x, :star_anise)))
}

pub fn Stall.step(edit self, seconds: F32) -> List<Landing> {
  claim @weights == old @weights
  claim if not old @is_jar_open { @grains.in_jar() == old @grains.in_jar() }

  @balance.step([@burden(:left), @burden(:right)], seconds)
  for edit lag in @lags { lag *= 1 - seconds * 14 }

  landings = @grains.step(@holds(), seconds)
  for landing in landings {
    side = Side.all.first_where(side => pan(side) == landing.vessel) else continue
    @balance.knock(side, @balance.pan_pose(side).to_local(landing.at).x, landing.momentum)
  }

  landings
}

fn Stall.burden(self, side: Side) -> Load {
  in_pan = Brass.all.filter(brass => @weights.spot(brass) == :pan(side))
  brass_moment = in_pan.sum(brass => brass.carats * shape(brass).pan_x.to_int_clamped(-200, 200))
  Load { carats: @load(side), moment: @grains.heap(pan(side)).moment() + brass_moment }
}

// These are in the order of Vessel's cases. The scoop stays wherever the hand last put it.
fn Stall.holds(self) -> [Hold; vessel_count] {
  counter = Hold { pose: Pose { at: counter_middle } }
  jar = Hold { pose: Pose { at: @jar_at }, is_open: @is_jar_open }
  [counter, jar, @pan_hold(:left), @pan_hold(:right), @grains.hold(:scoop)]
}

fn Stall.pan_hold(self, side: Side) -> Hold {
  is_hanging = @balance.pans[Int(side)].lifted is none
  Hold {
    pose: @balance.pan_pose(side),
    shake: if is_hanging { 0 } else { @tipping },
    is_open: is_hanging,
  }
}

// Puts out the weights for a new order.
pub fn Stall.provide(edit self, provided: [Brass]) {
  before = Brass.all.map(brass => @weight_pose(brass).at)
  @weights = Weights.new(provided)
  for brass in Brass.all {
    @lags[Int(brass)] = before[Int(brass)] - @weight_pose(brass).at
  }
}

pub fn Stall.move_weight(edit self, brass: Brass, to: Spot) {
  before = @weight_pose(brass).at
  @weights.move(brass, to)
  @lags[Int(brass)] += before - @weight_pose(brass).at
}

// The middle of a weight's base. One that's put away is far off to the left.
pub fn Stall.weight_pose(self, brass: Brass) -> Pose {
  Shape { size, rack_x, pan_x } = shape(brass)
  pose = match @weights.spot(brass) {
    :away => Pose { at: vec2(rack_x - 2000, counter_y) }
    :rack => Pose { at: vec2(rack_x, counter_y) }
    :hand => Pose { at: @held_at + vec2(0, size.y * 2 + 12) }
    :pan(side) => {
      under = @balance.pan_pose(side)
      Pose {
        at: under.to_stage(vec2(pan_x, -pan_floor(pan_x) - 1)),
        angle: under.angle - pan_x * 0.003,
      }
    }
  }

  Pose { ..pose, at: pose.at + @lags[Int(brass)] }
}

pub fn Stall.weight_at(self, point: Vec2) -> Brass? {
  Brass.all.first_where(brass => {
    (local, size) = (@weight_pose(brass).to_local(point), shape(brass).size)
    abs(local.x) < size.x + 4 and -2 * size.y - 26 < local.y < 4
  })
}

// The hanging pan that something would fall into from this point.
pub fn Stall.pan_under(self, point: Vec2) -> Side? {
  Side.all.first_where(side => {
    local = @balance.cradle(side).to_local(point)
    @balance.pans[Int(side)].lifted is none and abs(local.x) < pan_radius and local.y < 30
  })
}
