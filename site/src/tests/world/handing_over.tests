// The jar is handed over only once its spice has landed.
import random { Rng }
import shading { vec2 }
import ../../motion/sacks { Sack }
import ../../motion/vessels { jar_stand }
import ../../rules/spices { Spice }
import ../../rules/weights { Side }
import ../../world { World }
import ../helpers/chance { between }
import ../helpers/player { Player }

fn is_lit(player: Player) -> Bool { player.world.next_step([], 0) == :hand_over }

// There's a grain in the jar already, so that the button is lit, and the scoop is full.
fn with_jar_begun(spice: Spice, seed: Int) -> Player {
  var player = Player { world: World.new(seed) }
  for at in [Sack.pure(spice).mouth(), vec2(1110, 400), Sack.pure(spice).mouth()] {
    player.hold(at, 1)
  }

  player
}

type Way = tap | pour | tip | tip_and_pull_away

// Sends some spice toward the jar, and lets go. A pour may be from the counter's side of it, and
// drift in or miss. The other side is the right pan's.
fn send_to_jar(edit player: Player, way: Way, edit rng: Rng) {
  above = jar_stand + vec2(between(-85, 120, edit rng), -between(250, 900, edit rng))
  match way {
    :tap => player.point(above, true, rng.below(8))
    :pour => player.point(above, true, 15 + rng.below(90))
    :tip | :tip_and_pull_away => {
      pan = player.world.stall.balance.pan_pose(Side.all[rng.below(2)])
      player.hold(pan.to_stage(vec2(10, -130)), 20 + rng.below(120))
      player.point(pan.to_stage(vec2(0, 35)), true, 1)
      player.point(vec2(1100, 500), true, rng.below(150))
      if way == :tip_and_pull_away { player.point(vec2(990, 300), true, rng.below(10)) }
    }
  }

  player.world.obey(:grip(false))
}

fn is_anything_under_way(world: World) -> Bool {
  in_pans = world.stall.grains.load(:left_pan) + world.stall.grains.load(:right_pan)
  world.stall.falling() > 0
    or not world.hand.scoop.is_idle()
    or world.hand.carry is not none
    or (in_pans > 0 and not world.stall.balance.has_both_pans())
}

// Hands over as soon as the button lights, and has to lose nothing by not waiting.
fn hurry(take player: Player) {
  while not is_lit(player) {
    expect is_anything_under_way(player.world)
    player.wait(1)
  }

  var patient = copy player
  patient.wait(4 * 60)
  expect player.hand_over()?.found == patient.world.stall.grains.ledger.blend_in(:jar)
}

test "however spice is sent to the jar, the button lights just when the last of it has landed" (
  spice: Spice,
  way: Way,
  seed: u32,
) {
  set_time_limit(3m)
  var player = with_jar_begun(spice, seed), rng = random.new(seed)
  send_to_jar(edit player, way, edit rng)
  hurry(player)
}

test "a grain that's tapped from beside the jar, and may drift in, is waited for" {
  var player = with_jar_begun(:chili, each(0..5))
  player.point(vec2(each(F32(1195), 1210), -200), true, 0)
  player.world.obey(:grip(false))
  hurry(player)
}

test "a pan that's pulled away just as it begins to spill is waited for" {
  var player = with_jar_begun(:turmeric, 354), rng = random.new(354)
  send_to_jar(edit player, :tip_and_pull_away, edit rng)
  hurry(player)
}

test "pouring into a pan, or sweeping the counter, doesn't dim the button" (
  spice: Spice,
  side: Side,
  seed: u32,
) {
  var player = with_jar_begun(spice, seed), rng = random.new(seed)
  player.hold(vec2(1300, 640), 30)
  player.world.obey(:sweep)
  local = vec2(between(-155, 155, edit rng), -between(80, 300, edit rng))
  player.point(player.world.stall.balance.pan_pose(side).to_stage(local), true, 0)
  for _ in 0..3 * 60 {
    expect is_lit(player)
    player.wait(1)
  }
}
