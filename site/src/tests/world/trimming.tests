// What becomes of spice that's taken back from a heap.
import random
import shading { vec2 }
import ../../motion/sacks { Sack }
import ../../motion/vessels { pan }
import ../../play/market { Sale }
import ../../rules/spices { Spice }
import ../../rules/weights { Brass, Side }
import ../helpers/player { Player, serving }

fn heap(player: Player, side: Side) -> Int { player.world.stall.grains.load(pan(side)) }

fn in_scoop(player: Player) -> Int { player.world.stall.grains.load(:scoop) }

// These two read the ledger, so as to stop at the very grain.
fn pour_up_to(edit player: Player, spice: Spice, side: Side, carats: Int) {
  while heap(player, side) < carats {
    if in_scoop(player) == 0 { player.hold(Sack.pure(spice).mouth(), 1) }
    player.pour_on(side, if carats - heap(player, side) > 100 { 45 } else { 1 })
  }
}

fn take_down_to(edit player: Player, side: Side, carats: Int) {
  while heap(player, side) > carats {
    player.take_from(side, if heap(player, side) - carats > 100 { 45 } else { 1 })
  }
}

fn with_chili_against_800(carats: Int) -> Player {
  var player = serving(:of_ten(3))
  expect player.make(:place(:large, :left))
  pour_up_to(edit player, :chili, :right, carats)
  player
}

test "what's trimmed from a weighed heap doesn't come back when it's halved" {
  var player = with_chili_against_800(each(820, 802))
  take_down_to(edit player, :right, 800)
  player.wait(10 * 60)
  expect player.world.stall.jewel() > 0.5

  expect player.make(:lift(:large)) and player.make(:halve(:right))
  expect heap(player, :left) == 400 and heap(player, :right) == 400
  expect player.make(:sell(:right))
  expect player.hand_over() is some(Sale { verdict: :exact, coins: 3, .. })
}

test "what's taken stays in the scoop, if the pans disagree when the brass comes off" {
  var player = with_chili_against_800(800)
  take_down_to(edit player, :right, 700)
  expect player.make(:lift(:large))
  take_down_to(edit player, :right, 400)
  expect in_scoop(player) == 400 and heap(player, :right) == 400
}

// The spare weight is lifted from the counter, and the other from its pan.
type Lifting = when_equal | when_heavy | when_light | spare_when_equal

test "the scoop is emptied before the next taking just if brass left a pan while the two agreed" (
  spice: Spice,
  side: Side,
  lifting: Lifting,
  seed: u32,
) {
  set_time_limit(3m)
  var player = serving(:of_ten(0)), rng = random.new(seed)
  (brass, spare) = if rng.chance(0.5) {
    (Brass.medium, Brass.large)
  } else {
    (Brass.large, Brass.medium)
  }

  expect player.make(:place(brass, side.other))
  pour_up_to(edit player, spice, side, brass.carats + (2 + rng.below(3)) * spice.carats)
  grains_over = match lifting {
    :when_equal | :spare_when_equal => 0
    :when_heavy => 1
    :when_light => -1
  }

  take_down_to(edit player, side, brass.carats + grains_over * spice.carats)
  trimmed = in_scoop(player)
  expect player.make(:lift(if lifting == :spare_when_equal { spare } else { brass }))

  // Left over or not, it can still be poured.
  expect in_scoop(player) == trimmed > 0
  player.pour_on(side, 1)
  expect in_scoop(player) == trimmed - spice.carats

  // Only the first taking sends it home.
  before = heap(player, side)
  for _ in 0..2 { player.take_from(side, 1 + rng.below(30)) }
  kept = if lifting == :when_equal { 0 } else { trimmed - spice.carats }
  expect before > heap(player, side) and in_scoop(player) == kept + before - heap(player, side)
}

test "brass that leaves with its pan keeps the trimmings in the scoop, unlike brass that's lifted" {
  is_pan_picked_up = each(true, false)
  var player = serving(:of_ten(0))
  expect player.make(:place(:medium, :left))
  pour_up_to(edit player, :star_anise, :right, 420)
  take_down_to(edit player, :right, 400)
  expect player.world.stall.lack(:right) == 0 and in_scoop(player) == 20

  if is_pan_picked_up {
    player.hold(player.world.stall.balance.pan_pose(:left).to_stage(vec2(0, 22)), 6)
  } else {
    expect player.make(:lift(:medium))
  }

  player.wait(5 * 60)
  expect player.world.stall.weights.spot(:medium) == :rack
  player.take_from(:right, 1)
  expect heap(player, :right) == 380 and in_scoop(player) == if is_pan_picked_up { 40 } else { 20 }
}

test "what's trimmed from a heap that's weighed against spice stays in the scoop" {
  var player = serving(:of_ten(0))
  pour_up_to(edit player, :star_anise, :left, 200)
  pour_up_to(edit player, :star_anise, :right, 220)
  player.take_from(:right, 1)
  expect player.world.stall.lack(:right) == 0
  player.take_from(:right, 1)
  expect (heap(player, :left), heap(player, :right), in_scoop(player)) == (200, 180, 40)
}
