// Whose work a jar is, and so who is paid for it.
import random
import ./by_eye { Player }
import ./motion/vessels { Vessel }
import ./page/words { footnote }
import ./play/market { Sale }
import ./rules/orders { OrderNumber, orders }
import ./world { World }

// The player has chosen this order, and pressed Show me.
fn being_shown(number: OrderNumber, seed: Int = 1) -> Player {
  var player = Player { world: World.new(seed) }
  player.world.obey(:serve(number))
  player.wait(4 * 60)
  player.world.obey(:show_me)
  player
}

fn hand_over(edit player: Player) -> Sale? {
  player.world.obey(:hand_over)
  if player.world.market.phase is :judged(sale) { sale } else { none }
}

test "tipping in what the stallkeeper has weighed doesn't earn her coins" {
  var player = being_shown(3)
  while player.world.keeper?.current() != :sell(:right) { player.wait(1) }
  player.world.obey(:take_over)
  expect player.world.stall.load(:left) == 400 and player.world.stall.load(:right) == 400

  expect player.make(:sell(:right))
  expect hand_over(edit player) is some(Sale { verdict: :exact, coins: 0, .. })
}

test "placing the brass and filling the scoop don't make the work hers" {
  in_scoop = each(0, 460)
  var player = being_shown(3)
  while player.world.stall.load(:left) < 800 or player.world.stall.grains.load(:scoop) < in_scoop {
    player.wait(1)
  }

  player.world.obey(:take_over)
  player.wait(60)
  expect player.world.stall.load(:left) == 800
    and player.world.stall.grains.load(:scoop) == in_scoop
  expect footnote(player.world) is none

  for move in orders[3].method[1..] { expect player.make(move) }
  expect hand_over(edit player) is some(Sale { verdict: :exact, coins: 3, .. })
}

// Whether any spice is falling, or lies anywhere but in the sacks and the scoop.
fn shows_pouring(world: World) -> Bool {
  world.stall.falling() > 0
    or Vessel.all.any(vessel => vessel != :scoop and world.stall.grains.load(vessel) > 0)
}

// Someone who pours nothing, so that any grain that they see is the stallkeeper's.
type Onlooker { player: Player, saw_pouring: Bool = false }

fn Onlooker.watch(edit self, steps: Int) {
  for _ in 0..steps {
    @player.wait(1)
    if shows_pouring(@player.world) { @saw_pouring = true }
    expect @player.world.is_own_work == not @saw_pouring
  }
}

// Whose work it is can't change after that, or the sign would have misled them.
fn take_over_from(take onlooker: Onlooker) {
  was_hers = onlooker.saw_pouring
  onlooker.player.world.obey(:take_over)
  onlooker.watch(90)
  expect onlooker.saw_pouring == was_hers
}

test "whenever the player takes over, the work is hers just if she has poured a grain" (
  number: OrderNumber,
  seed: u32,
) {
  set_time_limit(3m)
  var onlooker = Onlooker { player: being_shown(number, seed) }, rng = random.new(seed)
  while onlooker.player.world.keeper is not none {
    take_over_from(onlooker)

    // Every step is tried while she's about to pour her first grain.
    world = onlooker.player.world
    is_about_to = not onlooker.saw_pouring and world.hand.act(world.stall) == :flow(:pour)
    onlooker.watch(
      if is_about_to { 1 } else if onlooker.saw_pouring { 1 + rng.below(400) } else { 20 }
    )
  }

  expect onlooker.saw_pouring
}
