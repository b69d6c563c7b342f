// Whose work a jar is, and so who is paid for it.
import random
import shading { vec2 }
import ../../motion/sacks { Sack }
import ../../motion/vessels { Vessel }
import ../../page/words { footnote }
import ../../play/hand { Pointer }
import ../../play/market { Sale }
import ../../rules/customers { Customer }
import ../../rules/orders { orders }
import ../../rules/weights { Weights }
import ../../world { Command, World }
import ../helpers/player { Player, being_shown, watching_opening_show }

test "tipping in what the stallkeeper has weighed doesn't earn her coins" {
  var player = being_shown(:of_ten(3))
  while player.world.keeper?.current() != :sell(:right) { player.wait(1) }
  player.world.obey(:take_over)
  expect player.world.stall.load(:left) == 400 and player.world.stall.load(:right) == 400

  expect player.make(:sell(:right))
  expect player.hand_over() is some(Sale { verdict: :exact, coins: 0, .. })
}

test "placing the brass and filling the scoop don't make the work hers" {
  in_scoop = each(0, 460)
  var player = being_shown(:of_ten(3))
  while player.world.stall.load(:left) < 800 or player.world.stall.grains.load(:scoop) < in_scoop {
    player.wait(1)
  }

  player.world.obey(:take_over)
  player.wait(60)
  expect player.world.stall.load(:left) == 800
    and player.world.stall.grains.load(:scoop) == in_scoop
  expect footnote(player.world) is none

  for move in orders[3].method[1..] { expect player.make(move) }
  expect player.hand_over() is some(Sale { verdict: :exact, coins: 3, .. })
}

// Whether any spice is falling, or lies anywhere but in the sacks and the scoop.
fn shows_pouring(world: World) -> Bool {
  world.stall.falling() > 0
    or Vessel.all.any(vessel => vessel != :scoop and world.stall.grains.load(vessel) > 0)
}

// Someone who pours nothing, so that any grain that they see is the stallkeeper's.
type Onlooker { player: Player, saw_pouring: Bool = false }

fn Onlooker.watch(edit self, steps: Int) {
  for _ in 0..steps {
    @player.wait(1)
    if shows_pouring(@player.world) { @saw_pouring = true }
    expect @player.world.is_own_work == not @saw_pouring
  }
}

// Whose work it is can't change after that, or the sign would have misled them.
fn take_over_from(take onlooker: Onlooker) {
  was_hers = onlooker.saw_pouring
  onlooker.player.world.obey(:take_over)
  onlooker.watch(90)
  expect onlooker.saw_pouring == was_hers
}

test "whenever the player takes over, the work is hers just if she has poured a grain" (
  customer: Customer,
  seed: u32,
) {
  set_time_limit(3m)
  var onlooker = Onlooker { player: being_shown(customer, seed) }, rng = random.new(seed)
  while onlooker.player.world.keeper is not none {
    take_over_from(onlooker)

    // Every step is tried while she's about to pour her first grain.
    world = onlooker.player.world
    is_about_to = not onlooker.saw_pouring and world.hand.act(world.stall) == :flow(:pour)
    onlooker.watch(
      if is_about_to { 1 } else if onlooker.saw_pouring { 1 + rng.below(400) } else { 20 }
    )
  }

  expect onlooker.saw_pouring
}

fn is_fresh_start(world: World) -> Bool {
  not shows_pouring(world)
    and world.stall.weights == Weights.new(world.market.order.provided)
    and world.market.phase == :waiting
    and world.is_own_work
    and footnote(world) is none
}

test "a newcomer's first press acts on a cleared stall, and their jar is paid for" {
  var player = watching_opening_show(20 * 60)
  expect player.world.stall.grains.load(:jar) == 400
  expect player.world.keeper?.current() == :pour(:turmeric, :right)

  player.hold(Sack.pure(:star_anise).mouth(), 1)
  expect is_fresh_start(player.world) and player.world.market.customer == :of_ten(0)
  expect player.world.stall.grains.ledger.blend_in(:scoop).carats == [0, 0, 460, 0, 0, 0]

  for move in orders[0].method { expect player.make(move) }
  expect player.hand_over() is some(Sale { verdict: :exact, coins: 3, .. })
}

test "nothing more falls into the jar, once a newcomer has stepped in on her tipping" {
  var player = watching_opening_show(0)
  while player.world.stall.grains.load(:jar) == 0 { player.wait(1) }
  expect player.world.stall.falling() > 0

  player.world.obey(:point(Pointer { at: vec2(600, 100), is_pressed: true }))
  player.wait(6 * 60)
  expect is_fresh_start(player.world) and player.world.stall.balance.has_both_pans()
}

test "however and whenever a newcomer steps in, a waiting customer stays and the stall is cleared" {
  set_time_limit(3m)
  seed = each(0..4)
  var show = watching_opening_show(0, seed), rng = random.new(seed)
  while show.world.market.customer != :of_ten(9) or show.world.market.last_verdict is none {
    show.wait(1 + rng.below(4 * 60))
    if show.world.market.phase != :waiting { continue }

    press = Command.point(Pointer { at: vec2(F32(rng.below(1440)), 20), is_pressed: true })
    for step in [
      press,
      Command.grip(true),
      Command.nudge(vec2(1, 0)),
      Command.sweep,
      Command.swap(0),
    ] {
      var player = copy show
      player.world.obey(step)
      expect is_fresh_start(player.world)
        and player.world.market.customer == show.world.market.customer
    }
  }
}

test "a newcomer who first hands over her jar isn't paid for it" {
  var player = watching_opening_show(0)
  while player.world.stall.grains.load(:jar) < 1200 or player.world.next_step([], 0) is none {
    player.wait(1)
  }

  expect player.world.market.phase == :waiting
  expect player.hand_over() is some(Sale { verdict: :exact, coins: 0, .. })
}

test "stepping in on a verdict leaves it standing, and on a walk lets the next customer come" {
  var player = watching_opening_show(0)
  while player.world.market.phase == :waiting { player.wait(1) }
  var at_verdict = copy player
  at_verdict.world.obey(:take_over)
  at_verdict.wait(10 * 60)
  expect at_verdict.world.market.phase == player.world.market.phase

  while player.world.market.phase is :judged(_) { player.wait(1) }
  player.world.obey(:take_over)
  expect player.world.stall.grains.load(:jar) == 1200
  player.wait(10 * 60)
  expect is_fresh_start(player.world) and player.world.market.customer == :of_ten(1)
}
