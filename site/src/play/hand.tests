import random { Rng }
import ../motion/vessels { jar_stand, pan }
import ../rules/orders { orders }
import ../rules/spices { Spice }
import ../rules/verdict { is_near_enough }
import ../tests/helpers/audit { agrees_with_ledger }
import ../tests/helpers/chance { between }
import ../tests/helpers/every_order { market_orders }

type Session { hand: Hand = Hand.new(), stall: Stall = Stall.new(Brass.all, 1) }

const over_right_pan: Vec2 = vec2(835, 420)

fn Session.wait(edit self, seconds: F32) {
  for _ in 0..(seconds * 60).to_int_clamped(0, 9999) {
    @hand.step(edit @stall, 1.0 / 60.0)
    _ = @stall.step(1.0 / 60.0)
  }
}

fn Session.point(edit self, at: Vec2, is_pressed: Bool, seconds: F32) {
  @hand.point(edit @stall, Pointer { at, is_pressed })
  @wait(seconds)
}

fn Session.hold(edit self, at: Vec2, seconds: F32) {
  @point(at, true, seconds)
  @point(at, false, 1.5)
}

fn Session.drag(edit self, from: Vec2, to: Vec2) {
  @point(from, true, 0.1)
  @point(to, true, 0.1)
  @point(to, false, 6)
}

fn Session.fill(edit self, spice: Spice) { @hold(Sack.pure(spice).mouth(), 0) }

fn Session.under(self, side: Side) -> Vec2 { @stall.balance.pan_pose(side).to_stage(vec2(0, 20)) }

fn anywhere(edit rng: Rng) -> Vec2 { vec2(between(0, 1440, edit rng), between(0, 900, edit rng)) }

fn with_heap(spice: Spice) -> Session {
  var session = Session {}
  session.fill(spice)
  session.hold(over_right_pan, 4)
  session
}

test "a tap on a sack fills the scoop, and each tap over a pan drops one grain" {
  spice = each(Spice.all)
  var session = Session {}
  session.fill(spice)
  expect session.stall.grains.ledger.blend_in(:scoop).of(spice) == 460

  session.hold(over_right_pan, 0)
  session.hold(over_right_pan, 0.15)
  expect session.stall.load(:right) == 2 * spice.carats
}

test "a tap on the jar drops its grain into the jar" {
  var session = Session {}
  session.fill(:star_anise)
  session.point(vec2(1104, 600), false, 1)
  session.hold(vec2(1104, 600), 0.1)
  expect session.stall.grains.load(:jar) == 20
}

test "a finger's tap over a pan drops its grain there, though the scoop was far off" {
  var session = Session {}
  session.fill(:turmeric)
  session.hold(vec2(700, 480), 0.1)
  expect session.stall.load(:right) == 1
}

// Each grain that's come down, and the vessel that it met first. A round one may roll on from
// there.
fn Session.watch(edit self, steps: Int, edit met: Map<Int, Vessel>) {
  for _ in 0..steps {
    @wait(1.0 / 59.0)
    for vessel in Vessel.all.filter(vessel => vessel != :scoop) {
      for grain in @stall.grains.heap(vessel).rolling {
        _ = met.get_or_insert(grain.piece.id, vessel)
      }
    }
  }
}

test "each tap drops one grain where it was made, wherever the pointer was before or goes after" (
  spice: Spice,
  seed: u32,
) {
  var session = Session {}, rng = random.new(seed), met = Map<Int, Vessel>()
  session.fill(spice)
  session.point(anywhere(edit rng), false, 0.5)

  (side, across) = (Side.all[rng.below(2)], between(-1, 1, edit rng))
  (vessel, at) = if rng.chance(0.4) {
    (Vessel.jar, jar_stand + vec2(across * 70, -between(20, 300, edit rng)))
  } else {
    (pan(side), session.under(side) + vec2(across * 125, -between(65, 150, edit rng)))
  }

  taps = 1 + rng.below(3)
  session.point(at, false, if rng.chance(0.5) { 0.5 } else { 0 })
  for _ in 0..taps {
    for is_pressed in [true, false] {
      session.point(at, is_pressed, 0)
      session.watch(rng.below(6), edit met)
    }
  }

  session.point(anywhere(edit rng), false, 0)
  session.watch(150, edit met)
  expect met.values() == List.filled(taps, vessel)
}

// Notes how far across the stage each grain was let fall, in turn.
fn Session.watch_drops(edit self, steps: Int, edit drops: Map<Int, F32>) {
  for _ in 0..steps {
    @wait(1.0 / 59.0)
    for grain in @stall.grains.flying.filter(grain => grain.course != :homeward) {
      _ = drops.get_or_insert(grain.piece.id, grain.at.x)
    }
  }
}

// A place to pour at, which may be so low that the heap grows up to it.
fn Session.pouring_place(self, edit rng: Rng) -> Vec2 {
  up = between(0, 1, edit rng).powi(3) * 250
  match rng.below(4) {
    0 => jar_stand + vec2(between(-30, 55, edit rng), -55 - up)
    1 => vec2(between(1220, 1400, edit rng), 615 - up)
    k => @under(Side.all[k - 2]) + vec2(between(-60, 60, edit rng), -95 - up)
  }
}

test "at up to ten a second, each tap drops one grain where it was made, whatever is pressed next" (
  spice: Spice,
  seed: u32,
) {
  set_time_limit(3m)
  var session = Session {}, rng = random.new(seed), drops = Map<Int, F32>()
  places = List.filled_by(1 + rng.below(3), _ => session.pouring_place(edit rng))
  taps = List.filled_by(1 + rng.below(23), k => places[k % places.size])
  period = 6 + rng.below(if rng.chance(0.7) { 4 } else { 25 })
  for at in [Sack.pure(spice).mouth()] + taps {
    held = rng.below(min(period, 11))
    session.point(at, true, 0)
    session.watch_drops(held, edit drops)
    session.point(at, false, 0)
    session.watch_drops(period - held, edit drops)
  }

  session.point([Sack.mixed.mouth(), vec2(88, 650), session.under(:left)][rng.below(3)], true, 0)
  session.watch_drops(60, edit drops)
  expect drops.size == taps.size

  // The lip may be 6 short, and a grain leaves up to 17 from it when the scoop is tilted.
  for k, x in drops.values() { expect abs(x - taps[k].x) < 23 }
}

test "each quick tap on a heap takes one grain from that heap" {
  period = each(6, 8, 15)
  var session = with_heap(:turmeric)
  session.fill(:turmeric)
  session.hold(vec2(365, 420), 10)
  for _ in 0..10 {
    for side in Side.all {
      at = session.under(side) - vec2(0, 50)
      session.point(at, true, 0.05)
      session.point(at, false, F32(period - 3) / 59)
    }
  }

  session.wait(1)
  expect session.stall.load(:left) == 450 and session.stall.load(:right) == 450
}

test "no order can be filled by counting scoopfuls of one spice" {
  for order in orders + market_orders() {
    expect not order.wants.any(want => any n in 1..4 {
      is_near_enough(want.carats, n * scoop.capacity)
    })
  }
}

test "a second sack replaces what's in the scoop" {
  var session = Session {}
  session.fill(:turmeric)
  session.hold(Sack.mixed.mouth(), 1)
  expect session.stall.grains.ledger.blend_in(:scoop).carats == [0, 0, 0, 306, 154, 0]
  expect session.stall.grains.ledger.load(:sack) == 24_000 - 460
}

test "a scoopful that's dragged from its sack pours when it's held still" {
  var session = Session {}
  session.point(Sack.pure(:chili).mouth(), true, 0.1)
  session.hold(over_right_pan, 5)
  expect session.stall.load(:right) == 460
}

test "pressing a heap takes from it, and leaves out the scoop's leftovers" {
  var session = with_heap(:turmeric)
  session.fill(:chili)
  session.hold(session.stall.surface_at(:right_pan, 825) + vec2(0, 20), 0.8)
  taken = session.stall.grains.ledger.blend_in(:scoop)
  expect taken.of(:chili) == 0 and taken.of(:turmeric) > 20
  expect taken.of(:turmeric) + session.stall.load(:right) == 460
}

test "dragging from one heap to the other pan moves only what was taken before leaving" {
  var session = with_heap(:turmeric)
  session.point(session.stall.surface_at(:right_pan, 825) + vec2(0, 20), true, 1.5)
  kept = session.stall.load(:right)
  session.hold(vec2(365, 420), 12)
  expect 150 < kept < 350 and session.stall.load(:right) == kept
  expect session.stall.load(:left) == 460 - kept
}

test "a scoopful that's dragged to the other pan and let go is poured by the next press" {
  var session = with_heap(:turmeric)
  session.point(session.stall.surface_at(:right_pan, 825) + vec2(0, 20), true, 1.5)
  kept = session.stall.load(:right)
  session.point(vec2(365, 420), true, 0.1)
  session.point(vec2(365, 420), false, 0.5)
  session.hold(vec2(365, 420), 12)
  expect session.stall.load(:right) == kept and session.stall.load(:left) == 460 - kept
}

type Thing =
  | sack
  | weight
  | pan_ring
  | pan_heap
  | counter_heap
  | air_over_pan
  | air_over_counter
  | air_under_pan

// Where a thing is, and what a press on it is for. There's a heap in the right pan, and one on the
// counter.
fn Session.find(self, thing: Thing) -> (Vec2, Act) {
  pour: Act = if @stall.grains.load(:scoop) > 0 { :flow(:pour) } else { :nothing }
  match thing {
    :sack => (Sack.pure(:chili).mouth(), :fill(:pure(:chili)))
    :weight => (@stall.weight_pose(:large).at - vec2(0, 30), :lift_weight(:large))
    :pan_ring => (@under(:right), :lift_pan(:right))
    :pan_heap => (@stall.surface_at(:right_pan, 825) + vec2(0, 20), :flow(:gather(:right_pan)))
    :counter_heap => (vec2(1290, 665), :flow(:gather(:counter)))
    :air_over_pan => (vec2(365, 420), pour)
    :air_over_counter => (vec2(590, 620), pour)
    :air_under_pan => (vec2(825, 660), pour)
  }
}

test "after a drag from one thing to another, a press is for the thing that it's on" {
  from = each(Thing.pan_heap, Thing.counter_heap, Thing.air_over_pan, Thing.sack)
  to = each(Thing.all)

  // A pour that ends on a heap can't be told from a heap that has grown up to it.
  if from == :air_over_pan and to is :pan_heap | :counter_heap { return }

  var session = with_heap(:turmeric)
  session.fill(:turmeric)
  session.hold(vec2(1300, 600), 1.8)
  session.point(session.find(from).0, true, 0.6)
  at = session.find(to).0
  session.point(at, true, 0.1)
  session.point(at, false, 0.2)
  expect session.hand.act(session.stall) == session.find(to).1
}

test "holding on one heap on the counter doesn't take from another across the stall" {
  var session = Session {}
  session.fill(:turmeric)
  session.hold(vec2(1300, 600), 4)
  session.fill(:chili)
  session.hold(vec2(590, 600), 0.8)
  session.hold(vec2(575, 668), 4)
  expect session.stall.grains.ledger.blend_in(:counter).carats == [0, 460, 0, 0, 0, 0]
}

// A pan's width is as far as anyone could think that the scoop reaches.
test "the scoop only takes grains from the counter that are near the pointer" (
  spices: [Spice; 3],
  seed: u32,
) {
  var session = Session {}, rng = random.new(seed)

  // Each heap has a stretch of its own, clear of the weights and the jar.
  stretches: List<(F32, F32)> = [(220, 580), (640, 1010), (1200, 1400)]
  for k, (left, right) in stretches {
    session.fill(spices[k])
    session.hold(vec2(between(left, right, edit rng), 640), between(0.3, 1.2, edit rng))
  }

  (pose, pile) = (session.stall.grains.pose(:counter), session.stall.grains.heap(:counter).pile)
  grains = pile.grains().map(it => (it.piece.id, pose.to_stage(vec2(it.x, -it.base))))
  (_, at) = rng.choice(grains) else panic("nothing was poured")
  session.hold(at, 3)
  session.hold(at, 1)
  for (id, lay_at) in grains {
    if session.stall.grains.ledger.grains[id].place == :scoop {
      expect abs(lay_at.x - at.x) < 2 * pan_radius
    }
  }
}

test "a heap that grows up to the pointer is still poured on" {
  var session = Session {}
  session.fill(:turmeric)
  session.hold(vec2(830, 540), 1.5)
  before = session.stall.load(:right)
  session.hold(vec2(830, 540), 0)
  expect session.stall.load(:right) == before + 1
}

test "two heaps that grow up to taps made in turn are still poured on, until the taps stop" {
  (y, period) = (each(F32(480), 500, 520), each(6, 8, 15))
  var session = Session {}
  session.fill(:star_anise)
  for k in 0..20 {
    at = vec2(if k % 2 == 0 { 355 } else { 825 }, y)
    session.point(at, true, 0.05)
    session.point(at, false, F32(period - 3) / 59)
  }

  session.wait(3)
  expect [Vessel.left_pan, :right_pan, :scoop].map(it => session.stall.grains.load(it))
    == [200, 200, 60]
  session.point(vec2(355, 520), false, 0)
  expect session.hand.act(session.stall) == :flow(:gather(:left_pan))
}

test "a weight is dragged into a pan, and out again" {
  var session = Session {}
  session.drag(vec2(88, 650), vec2(340, 480))
  expect session.stall.load(:left) == 400

  session.drag(session.stall.weight_pose(:medium).at - vec2(0, 30), vec2(590, 300))
  expect session.stall.load(:left) == 0 and session.stall.weights.spot(:medium) == :rack
}

test "a pan that's dragged to the jar tips all its spice in, and none of its brass" {
  var session = with_heap(each(Spice.all))
  session.drag(vec2(32, 660), over_right_pan)
  poured = session.stall.grains.load(:right_pan)
  session.drag(session.under(:right), vec2(1100, 500))
  expect session.stall.grains.load(:jar) == poured == 460
  expect session.stall.balance.has_both_pans() and session.stall.weights.spot(:small) == :rack
}

test "a pan that's dragged to any sack is put back, and one that's let go elsewhere keeps its heap" {
  var session = with_heap(:peppercorn)
  session.drag(session.under(:right), vec2(500, 300))
  expect session.stall.load(:right) == 460 and session.stall.balance.has_both_pans()

  session.drag(session.under(:right), Sack.mixed.mouth())
  expect session.stall.grains.ledger.load(:sack) == 24_000
}

test "a click on the right pan's rim doesn't tip it, when brass has swung it toward the jar" {
  var session = Session {}
  session.drag(vec2(88, 650), over_right_pan)
  session.fill(:turmeric)
  session.hold(over_right_pan, 1.7)
  session.hold(session.stall.balance.pan_pose(:right).to_stage(vec2(155, -20)), 0.1)
  session.wait(5)
  expect session.stall.grains.load(:jar) == 0
}

test "a pan that's picked up anywhere, and not dragged, keeps its heap however it hung" {
  (side, brass) = (each(Side.all), each(Brass.all))
  (heap_x, grip_x, wobble) =
    (each(F32(-70), 70), each(F32(-165), -80, 0, 80, 165), each(F32(-10), 10))
  var session = Session {}
  session.stall.move_weight(brass, :pan(side))
  session.fill(:turmeric)
  session.hold(session.under(side) + vec2(heap_x, -170), 1.2)
  heap = session.stall.grains.load(pan(side))

  at = session.stall.balance.pan_pose(side).to_stage(vec2(grip_x, 20 - pan_floor(grip_x)))
  session.point(at, false, 0)
  expect heap > 0 and session.hand.act(session.stall) == :lift_pan(side)

  session.point(at, true, 1)
  session.point(at + vec2(wobble, 0), false, 4)
  expect session.stall.grains.load(pan(side)) == heap
}

data Gesture { x: u8, y: u8, is_pressed: Bool, ticks: u8 }
type Gestures = List<Gesture> where it.size <= 12

test "whatever the pointer does, every grain is in the one place that the ledger says" (
  spice: Spice,
  gestures: Gestures,
) {
  set_time_limit(2m)
  var session = with_heap(spice)
  session.hold(Sack.mixed.mouth(), 0)
  for gesture in gestures {
    // The multipliers scatter the small numbers that are most often generated over the whole stage.
    at = vec2(
      F32((Int(gesture.x) * 397 + 900) % 1600 - 80),
      F32((Int(gesture.y) * 263 + 620) % 1000 - 50),
    )
    session.point(at, gesture.is_pressed, F32(gesture.ticks % 90 + 10) / 60)
    expect agrees_with_ledger(session.stall.grains)
  }
}
