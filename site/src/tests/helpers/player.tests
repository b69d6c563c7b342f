// Someone who plays the world, without the page. In making a move they can't read the ledger. They
// see where things are and whether a heap is there, but all that they know of any weight is what
// the needle and the jewel show.
import shading { Vec2, sin, vec2 }
import ../../layout { counter_y }
import ../../look/scales { needle_length }
import ../../motion/sacks { Sack }
import ../../motion/stall { shape }
import ../../motion/vessels { Vessel, jar_stand, pan }
import ../../play/hand { Pointer }
import ../../play/market { Sale }
import ../../rules/customers { Customer }
import ../../rules/method { Move }
import ../../rules/spices { Spice }
import ../../rules/weights { Brass, Side }
import ../../world { World }

pub data Player { world: World }

// They've chosen this customer, who is now waiting.
pub fn serving(customer: Customer, seed: Int = 1) -> Player {
  var player = Player { world: World.new(seed) }
  player.world.obey(:serve(customer))
  player.wait(4 * 60)
  player
}

// They've chosen this customer, and pressed Show me.
pub fn being_shown(customer: Customer, seed: Int = 1) -> Player {
  var player = serving(customer, seed)
  player.world.obey(:show_me)
  player
}

pub fn watching_opening_show(steps: Int, seed: Int = 1) -> Player {
  var player = Player { world: World.new(seed) }
  player.wait(steps)
  player
}

pub fn Player.wait(edit self, steps: Int) {
  for _ in 0..steps { _ = @world.step() }
}

pub fn Player.point(edit self, at: Vec2, is_pressed: Bool, steps: Int) {
  @world.obey(:point(Pointer { at, is_pressed }))
  @wait(steps)
}

pub fn Player.hold(edit self, at: Vec2, steps: Int) {
  @point(at, false, 20)
  @point(at, true, steps)
  @point(at, false, 50)
}

fn Player.drag(edit self, from: Vec2, to: Vec2) {
  @point(from, true, 6)
  @point(to, true, 6)
  @point(to, false, 60)
}

pub fn Player.hand_over(edit self) -> Sale? {
  @world.obey(:hand_over)
  if @world.market.phase is :judged(sale) { sale } else { none }
}

// `needle` is how far its tip is from the middle, in whole pixels of a window that's the size of
// the stage. It's positive when the right pan is lower.
data Gauge { needle: Int, is_lit: Bool }

fn Player.glance(self) -> Gauge {
  tip = sin(@world.stall.balance.angle) * needle_length
  Gauge { needle: tip.round().to_int_clamped(-999, 999), is_lit: @world.stall.jewel() > 0.5 }
}

// Waits until the gauge has shown the same for a second.
fn Player.read_gauge(edit self) -> Gauge {
  var gauge = @glance(), steady_for = 0
  while steady_for < 60 {
    @wait(1)
    steady_for = if @glance() == gauge { steady_for + 1 } else { 0 }
    gauge = @glance()
  }

  gauge
}

fn Player.sees_grains_in(self, vessel: Vessel) -> Bool {
  heap = @world.stall.grains.heap(vessel)
  not heap.rolling.is_empty() or not heap.pile.grains().is_empty()
}

fn Player.on_pan(self, side: Side, local: Vec2) -> Vec2 {
  @world.stall.balance.pan_pose(side).to_stage(local)
}

// The further the needle is from the middle, the longer they dare to press. The last is a tap.
table steps_to_press(distance: Int) -> Int {
  61..=999 => 66
  46..=60  => 40
  31..=45  => 28
  13..=30  => 20
  else     => 1
}

pub fn Player.pour_on(edit self, side: Side, steps: Int) {
  middle = @on_pan(side, Vec2.zero())
  top = @world.stall.surface_at(pan(side), middle.x)
  @hold(vec2(middle.x, min(top.y - 50, middle.y - 115)), steps)
}

// They aim at the deepest part of the heap that no weight hides.
pub fn Player.take_from(edit self, side: Side, steps: Int) {
  pile = @world.stall.grains.heap(pan(side)).pile
  spots = List.filled_by(
    pile.tops.size,
    column => (
      pile.tops[column] - pile.floor[column],
      @on_pan(
        side,
        vec2(pile.middle_of(column), -4 - (pile.tops[column] + pile.floor[column]) / 2),
      ),
    ),
  )
  clear = spots.filter(spot => @world.stall.weight_at(spot.1) is none)
  (_, at) = clear.max_by(spot => spot.0) else panic("brass hides the whole pan")

  @point(at, true, steps)
  @point(at, false, 50)
}

fn heavier(gauge: Gauge) -> Side {
  if gauge.needle > 0 { :right } else { :left }
}

fn Player.pour(edit self, spice: Spice, side: Side) -> Bool {
  @hold(Sack.pure(spice).mouth(), 1)
  for _ in 0..80 {
    gauge = @read_gauge()
    if gauge.is_lit { return true }
    if gauge.needle == 0 { continue }
    if heavier(gauge) == side {
      @take_from(side, steps_to_press(gauge.needle.abs()))
    } else {
      if not @sees_grains_in(:scoop) { @hold(Sack.pure(spice).mouth(), 1) }
      @pour_on(side, steps_to_press(gauge.needle.abs()))
    }
  }

  false
}

// All that's taken from one pan goes into the other, since they can't know what they've left out.
fn Player.halve(edit self) -> Bool {
  for _ in 0..80 {
    gauge = @read_gauge()
    if gauge.is_lit { return true }
    if gauge.needle == 0 { continue }
    @take_from(heavier(gauge), steps_to_press(gauge.needle.abs()))
    while @sees_grains_in(:scoop) { @pour_on(heavier(gauge).other, 60) }
  }

  false
}

fn Player.move_weight(edit self, brass: Brass, to: Vec2) {
  @drag(@world.stall.weight_pose(brass).to_stage(vec2(0, -2 * shape(brass).size.y - 10)), to)
}

// They watch the last grain land, since the jar can't be handed over until then.
fn Player.tip(edit self, side: Side, to: Vec2) {
  @drag(@on_pan(side, vec2(0, 22)), to)
  for _ in 0..20 {
    if not @world.stall.balance.has_both_pans() or @world.stall.falling() > 0 { @wait(60) }
  }
}

// Returns false if the jewel wouldn't light.
pub fn Player.make(edit self, move: Move) -> Bool {
  _ = @read_gauge()
  match move {
    :place(brass, side) => @move_weight(brass, @on_pan(side, vec2(0, -120)))
    :lift(brass) => @move_weight(brass, vec2(shape(brass).rack_x, counter_y - 110))
    :pour(spice, side) => return @pour(spice, side)
    :halve(_) => return @halve()
    :sell(side) => @tip(side, jar_stand - vec2(60, 200))
    :put_back(side) => @tip(side, Sack.mixed.mouth())
  }

  true
}
