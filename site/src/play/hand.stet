// The hand turns a pointer into work at the stall. What a press does depends on what it's over.
import shading { Vec2, abs, vec2 }
import ../motion/balance { pan_floor, pan_radius }
import ../motion/sacks { Sack, sack_at }
import ../motion/stall { Stall, scoop_rest }
import ../motion/vessels { Vessel }
import ../rules/weights { Brass, Side }
import ./scoop { Flow, Scoop, is_within_reach, vessel_under }
import ./tipping { Carry }
import ./trail { Trail, is_same_place }

pub data Pointer { at: Vec2, is_pressed: Bool = false }

pub type Act = nothing | fill(Sack) | flow(Flow) | lift_weight(Brass) | lift_pan(Side)

data Press { act: Act, at: Vec2 }

// While the pointer is down, `press` says what it's doing, and where that began.
pub type Hand {
  pub readonly pointer: Pointer = Pointer { at: scoop_rest },
  pub readonly scoop: Scoop = Scoop.new(),
  pub readonly carry: Carry? = none,
  press: Press = Press { act: :nothing, at: Vec2.zero() },
  trail: Trail = Trail.new(),
  still_for: F32 = 0,
}

pub fn Hand.new() -> Hand { Hand {} }

pub spec fn Hand.is_at_rest(self) -> Bool { not @pointer.is_pressed and @scoop.is_idle() }

// What the hand is doing if it's pressed, and otherwise what a press would do.
pub fn Hand.act(self, stall: Stall) -> Act {
  if @pointer.is_pressed { return @press.act }
  match @trail.flow_at(@pointer.at) {
    some(:pour) => pour_if_loaded(stall)
    some(:gather(vessel)) if can_take(stall, vessel, @pointer.at) => :flow(:gather(vessel))
    else => act_at(stall, @pointer.at)
  }
}

fn can_take(stall: Stall, vessel: Vessel, at: Vec2) -> Bool {
  stall.grains.load(vessel) > 0 and is_within_reach(stall, vessel, at)
}

fn act_at(stall: Stall, at: Vec2) -> Act {
  if stall.weight_at(at) is some(brass) { return :lift_weight(brass) }
  if Side.all.first_where(side => is_on_pan(stall, side, at)) is some(side) {
    return :lift_pan(side)
  }

  if sack_at(at) is some(sack) { return :fill(sack) }
  if Vessel.all.first_where(vessel => is_on_heap(stall, vessel, at)) is some(vessel) {
    return :flow(:gather(vessel))
  }

  pour_if_loaded(stall)
}

fn pour_if_loaded(stall: Stall) -> Act {
  if stall.grains.load(:scoop) > 0 { :flow(:pour) } else { :nothing }
}

fn is_on_pan(stall: Stall, side: Side, at: Vec2) -> Bool {
  local = stall.balance.pan_pose(side).to_local(at)
  abs(local.x) < pan_radius + 12 and -2 < local.y + pan_floor(local.x) < 44
}

fn is_on_heap(stall: Stall, vessel: Vessel, at: Vec2) -> Bool {
  local = stall.grains.pose(vessel).to_local(at)
  if vessel == :scoop or abs(local.x) >= vessel.half_width { return false }
  pile = stall.grains.heap(vessel).pile
  top = pile.level(pile.column_at(local.x) - 2, 5)
  pile.has_grains_near(local.x, 3) and vessel.floor(local.x) - 10 < -local.y < top + 12
}

pub fn Hand.point(edit self, edit stall: Stall, pointer: Pointer) {
  claim stall.weights.is_same_set((old stall).weights)
  claim if not pointer.is_pressed {
    identical(stall.grains, (old stall).grains) and (@carry is none) == (old @carry is none)
  }

  if (pointer.at - @pointer.at).length() > 3 { @still_for = 0 }
  @pointer.at = pointer.at
  stall.held_at = pointer.at
  if pointer.is_pressed and not @pointer.is_pressed {
    @scoop.catch_up(edit stall)
    @begin(edit stall, @act(stall))
  }

  if @pointer.is_pressed and not pointer.is_pressed { @release(edit stall) }
  @pointer.is_pressed = pointer.is_pressed
}

fn Hand.begin(edit self, edit stall: Stall, act: Act) {
  @press = Press { act, at: @pointer.at }
  @trail.note_press(@pointer.at, act == :flow(:pour))
  match act {
    :nothing => {}
    :fill(sack) => @scoop.fill(edit stall, sack)
    :flow(flow) => @scoop.start(edit stall, flow)
    :lift_weight(brass) => {
      // This ends a weighing, and what was trimmed from the heap is no part of it.
      if stall.weights.spot(brass) is :pan(side) and stall.lack(side) == 0 {
        @scoop.count_as_leftovers()
      }

      stall.move_weight(brass, :hand)
    }
    :lift_pan(side) => if @carry is none { @carry = Carry.begin(edit stall, side, @pointer.at) }
  }
}

fn Hand.release(edit self, edit stall: Stall) {
  @scoop.let_go(@pointer.at)
  match @press.act {
    :lift_weight(brass) => stall.move_weight(
      brass,
      if stall.pan_under(@pointer.at) is some(side) { :pan(side) } else { :rack },
    )
    :lift_pan(_) => if edit @carry is some(carry) and carry.is_held { carry.let_go(@pointer.at) }
    else => {}
  }

  if @press.act is :flow(flow) and not @has_moved_on(stall) {
    @trail.note_let_go(@pointer.at, flow)
  }
}

pub fn Hand.stop_pouring(edit self) { @scoop.stop_pouring() }

// Whether the press has been dragged to something else, where the next mustn't repeat it.
fn Hand.has_moved_on(self, stall: Stall) -> Bool {
  if is_same_place(@pointer.at, @press.at) { return false }
  match (@press.act, act_at(stall, @pointer.at)) {
    (:flow(:pour), :flow(_) | :nothing) => false
    (:flow(:gather(vessel)), :flow(:gather(other))) => other != vessel
    (:flow(:gather(vessel)), :flow(:pour) | :nothing) => vessel_under(stall, @pointer.at) != vessel
    else => true
  }
}

pub fn Hand.step(edit self, edit stall: Stall, seconds: F32) {
  claim stall.weights.is_same_set((old stall).weights)
  claim stall.is_jar_open == (old stall).is_jar_open
  claim if (old self).is_at_rest() {
    @is_at_rest() and stall.grains.is_undisturbed_from((old stall).grains)
  }

  @still_for += seconds
  @trail.fade(seconds)

  @pour_after_drag(edit stall)
  @scoop.step(edit stall, @scoop_place(stall), seconds)

  if edit @carry is some(carry) and not carry.step(edit stall, @pointer.at, seconds) {
    @carry = none
  }

  for side in Side.all {
    if @carry?.side != side { stall.balance.bring_back(side, seconds) }
  }
}

// A scoopful can be dragged from its sack or its heap in one motion, and pours when it's held
// still.
fn Hand.pour_after_drag(edit self, edit stall: Stall) {
  is_dragging =
    @pointer.is_pressed and @press.act is :fill(_) | :flow(:gather(_)) and @scoop.is_idle()
  has_arrived = (@pointer.at - @press.at).length() > 150 and @still_for > 0.35
  if is_dragging and has_arrived and sack_at(@pointer.at) is none {
    @begin(edit stall, :flow(:pour))
  }
}

// The scoop follows the pointer, but keeps out of the way of things that are to be picked up.
fn Hand.scoop_place(self, stall: Stall) -> Vec2 {
  if not @scoop.is_idle() { return @pointer.at }
  if not stall.balance.has_both_pans() { return scoop_rest }
  match @act(stall) {
    :lift_weight(_) | :lift_pan(_) => if @pointer.is_pressed {
      scoop_rest
    } else {
      @pointer.at + vec2(60, -110)
    }
    :fill(_) => @pointer.at + vec2(0, -50)
    else => @pointer.at
  }
}
