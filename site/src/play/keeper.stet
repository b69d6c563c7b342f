// The stallkeeper, who shows how an order is measured out. She follows its method with the same
// pointer that a player has, though her eye is good enough to see exactly what a pan lacks.
import shading { Vec2, smoothstep, vec2 }
import ../layout { counter_y }
import ../motion/sacks { Sack }
import ../motion/stall { Stall, shape }
import ../motion/vessels { jar_stand, pan }
import ../rules/method { Move }
import ../rules/spices { Spice }
import ../rules/weights { Brass, Side, Spot }
import ./hand { Hand, Pointer }

const top_speed: F32 = 1300

// What she wants of the pointer: to go somewhere and press, to drag something there and let it go,
// or to stay still. She's `done` once the move has been made.
type Wish = press(Vec2) | drag(Vec2) | wait | done

// What's in the pan that a move is about, when the move begins.
data Portion { spice: Spice, carats: Int }

// `made` is how many of the moves are finished, and `pause` is how long she'll wait before going
// on.
pub type Keeper {
  moves: List<Move>,
  made: Size = 0,
  pointer: Pointer,
  pause: F32,
  halving: Portion? = none,
}

pub fn Keeper.new(moves: [Move], at: Vec2) -> Keeper {
  Keeper { moves, pointer: Pointer { at }, pause: 1.2 }
}

// The move that she's making, or none once she has made them all.
pub fn Keeper.current(self) -> Move? { @moves.get(@made) }

pub fn Keeper.step(edit self, stall: Stall, hand: Hand, seconds: F32) -> Pointer {
  @pause -= seconds
  if @pause > 0 { return @pointer }
  move = @current() else return @pointer

  match @wish(move, stall, hand) {
    :press(at) => @press(at, seconds)
    :drag(to) => @pointer.is_pressed = @pointer.is_pressed and not @glide(to, seconds)
    :wait => @pointer.is_pressed = false
    :done => {
      @pointer.is_pressed = false
      (@made, @halving) = (@made + 1, none)

      // She lets the needle be seen to settle after a weighing.
      @pause = if move is :pour(_, _) | :halve(_) { 1.3 } else { 0.25 }
    }
  }

  @pointer
}

// A press is kept up while its aim drifts, as it does when a pan sinks.
fn Keeper.press(edit self, at: Vec2, seconds: F32) {
  if @pointer.is_pressed and (at - @pointer.at).length() > 40 {
    @pointer.is_pressed = false
  } else if @glide(at, seconds) {
    @pointer.is_pressed = true
  }
}

// Returns true once the pointer is there.
fn Keeper.glide(edit self, to: Vec2, seconds: F32) -> Bool {
  distance = (to - @pointer.at).length()
  stride = min((120 + top_speed * smoothstep(0, 260, distance)) * seconds, distance)
  @pointer.at += (to - @pointer.at).normalize_or_zero() * stride
  distance - stride < 3
}

fn Keeper.wish(edit self, move: Move, stall: Stall, hand: Hand) -> Wish {
  match move {
    :place(brass, side) => {
      over_pan = stall.balance.pan_pose(side).to_stage(vec2(shape(brass).pan_x, -120))
      move_weight(stall, brass, :pan(side), over_pan)
    }
    :lift(brass) => move_weight(stall, brass, :rack, vec2(shape(brass).rack_x, counter_y - 110))
    :pour(spice, side) => add_to(stall, hand, side, spice, stall.lack(side))
    :halve(side) => @halve(stall, hand, side)
    :sell(side) => tip(stall, hand, side, jar_stand - vec2(60, 200))
    :put_back(side) => tip(stall, hand, side, Sack.pure(main_spice(stall, side)).mouth())
  }
}

fn move_weight(stall: Stall, brass: Brass, goal: Spot, over_goal: Vec2) -> Wish {
  spot = stall.weights.spot(brass)
  if spot == goal { return :done }
  if spot == :hand { return :drag(over_goal) }
  :press(stall.weight_pose(brass).to_stage(vec2(0, -2 * shape(brass).size.y - 10)))
}

// Pours until a pan has all that it lacks, and goes back to the sack as often as it takes.
fn add_to(stall: Stall, hand: Hand, side: Side, spice: Spice, lack: Int) -> Wish {
  if lack - stall.falling() < spice.carats {
    return if is_settled(stall, side) { :done } else { :wait }
  }

  if hand.scoop.is_filling() { return :wait }
  if stall.grains.ledger.blend_in(:scoop).of(spice) == 0 {
    return :press(Sack.pure(spice).mouth() - vec2(0, 20))
  }

  // She pours beside any brass that's in the pan, from a little above the heap.
  x = stall.balance.pan_pose(side).at.x + if stall.weights.load(side) > 0 { -14 } else { 8 }
  :press(
    vec2(x, min(stall.surface_at(pan(side), x).y - 50, stall.balance.pan_pose(side).at.y - 115))
  )
}

fn is_settled(stall: Stall, side: Side) -> Bool {
  stall.falling() == 0 and stall.grains.heap(pan(side)).rolling.is_empty()
}

fn Keeper.halve(edit self, stall: Stall, hand: Hand, side: Side) -> Wish {
  whole = @halving else Portion { spice: main_spice(stall, side), carats: stall.load(side) }
  @halving = whole
  half = whole.carats / 2
  if stall.load(side) > half {
    // She holds still while she takes, so as not to follow the heap down onto the pan itself, and
    // she taps for the last few grains.
    if not @pointer.is_pressed { return :press(heart_of_heap(stall, side)) }
    is_nearly_done = stall.load(side) - half < 8
    return if hand.scoop.is_idle() or is_nearly_done { :wait } else { :press(@pointer.at) }
  }

  if @pointer.is_pressed and hand.act(stall) is :flow(:gather(_)) { return :wait }
  lighter = if stall.load(side) < half { side } else { side.other }
  add_to(stall, hand, lighter, whole.spice, half - stall.load(lighter))
}

// A point halfway down the deepest part of a pan's heap, where a press is sure to take from it.
fn heart_of_heap(stall: Stall, side: Side) -> Vec2 {
  pile = stall.grains.heap(pan(side)).pile
  depths = List.filled_by(pile.tops.size, column => pile.tops[column] - pile.floor[column])
  column = depths.find(depths.max() else 0) else panic("a pan has no columns")
  height = pile.floor[column] + depths[column] / 2 + 4
  stall.balance.pan_pose(side).to_stage(vec2(pile.middle_of(column), -height))
}

fn tip(stall: Stall, hand: Hand, side: Side, to: Vec2) -> Wish {
  if hand.carry is some(carry) {
    return if carry.is_held { :drag(to) } else { :wait }
  }

  if not stall.balance.has_both_pans() or stall.falling() > 0 { return :wait }
  if stall.load(side) == 0 { return :done }
  :press(stall.balance.pan_pose(side).to_stage(vec2(0, 22)))
}

fn main_spice(stall: Stall, side: Side) -> Spice {
  blend = stall.grains.ledger.blend_in(side.pan)
  Spice.all.max_by(spice => blend.of(spice)) else panic("there are no spices")
}
