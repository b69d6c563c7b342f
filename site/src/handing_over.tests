// The jar is handed over only once its spice has landed.
import random { Rng }
import shading { Vec2, vec2 }
import test_tabs { BrowserTab, becomes_true, css, wait }
import ./app { hold, open_stall, point }
import ./by_eye { Player }
import ./market_days { go_on, verdict }
import ./motion/sacks { Sack }
import ./motion/vessels { jar_stand }
import ./own_work { hand_over }
import ./play/hand { Pointer }
import ./rules/spices { Spice }
import ./rules/weights { Side }
import ./world { World }

// Chooses order 4, and presses its line until it asks for 400 of this spice.
pub fn ask_for(tab: BrowserTab, spice: Spice) {
  go_on(tab, "Order 4")
  while not tab.is_visible("400 {spice.label}") { tab.click(css(".order li button")) }
}

// Taps 60 of a scoopful onto the counter, pours the rest into the right pan, and lets go of that at
// the jar.
fn tip_400(tab: BrowserTab, spice: Spice) {
  hold(tab, F64(Sack.pure(spice).mouth().x), 780, 100ms)
  point(tab, 590, 640)
  for _ in 0..60 / spice.carats {
    tab.pointer_down()
    tab.pointer_up()
  }

  wait(1s)
  hold(tab, 835, 460, 3s)
  point(tab, 825, 600)
  tab.pointer_down()
  point(tab, 1100, 500)
  tab.pointer_up()
}

pub fn wait_for_button(tab: BrowserTab) {
  expect becomes_true(10s, () => tab.is_enabled("Hand over the jar"))
}

test "a jar that's handed over as soon as the button lights has all that was tipped"
    with test_tabs {
  set_time_limit(8m)
  spice = each(Spice.all)
  tab = open_stall()
  ask_for(tab, spice)
  for by_key in [false, true] {
    tip_400(tab, spice)
    wait_for_button(tab)
    if by_key { tab.press("n") } else { tab.click("Hand over the jar") }
    wait(200ms)
    expect verdict(tab) == ["True to the last grain!", "You're paid 3 coins."]
    tab.click("Start over")
    wait(200ms)
  }
}

test "an N that's pressed while grains are falling makes no sale, then or later" with test_tabs {
  set_time_limit(8m)
  tab = open_stall()
  ask_for(tab, :peppercorn)
  tip_400(tab, :peppercorn)
  while tab.is_disabled("Hand over the jar") {
    tab.press("n")
    wait(100ms)
  }

  wait(2s)
  expect tab.count(css(".order p")) == 0

  // The button is still lit as this N is pressed, since there's been no frame since the tap.
  hold(tab, 104, 780, 100ms)
  point(tab, 1110, 400)
  tab.pointer_down()
  tab.pointer_up()
  tab.press("n")
  wait(200ms)
  expect tab.is_disabled("Hand over the jar") and tab.count(css(".order p")) == 0

  wait_for_button(tab)
  tab.press("n")
  wait(200ms)
  expect tab.texts(css(".order li")) == ["405 peppercorns 5 over"]
}

fn is_lit(player: Player) -> Bool { player.world.next_step([], 0) == :hand_over }

fn press(edit player: Player, at: Vec2, steps: Int) {
  player.world.obey(:point(Pointer { at, is_pressed: true }))
  player.wait(steps)
}

fn between(low: F32, high: F32, edit rng: Rng) -> F32 { low + F32(rng.float()) * (high - low) }

// There's a grain in the jar already, so that the button is lit, and the scoop is full.
fn with_jar_begun(spice: Spice, seed: Int) -> Player {
  var player = Player { world: World.new(seed) }
  for at in [Sack.pure(spice).mouth(), vec2(1110, 400), Sack.pure(spice).mouth()] {
    player.hold(at, 1)
  }

  player
}

type Way = tap | pour | tip | tip_and_pull_away

// Sends some spice toward the jar, and lets go. A pour may be from the counter's side of it, and
// drift in or miss. The other side is the right pan's.
fn send_to_jar(edit player: Player, way: Way, edit rng: Rng) {
  above = jar_stand + vec2(between(-85, 120, edit rng), -between(250, 900, edit rng))
  match way {
    :tap => press(edit player, above, rng.below(8))
    :pour => press(edit player, above, 15 + rng.below(90))
    :tip | :tip_and_pull_away => {
      pan = player.world.stall.balance.pan_pose(Side.all[rng.below(2)])
      player.hold(pan.to_stage(vec2(10, -130)), 20 + rng.below(120))
      press(edit player, pan.to_stage(vec2(0, 35)), 1)
      press(edit player, vec2(1100, 500), rng.below(150))
      if way == :tip_and_pull_away { press(edit player, vec2(990, 300), rng.below(10)) }
    }
  }

  player.world.obey(:grip(false))
}

fn is_anything_under_way(world: World) -> Bool {
  in_pans = world.stall.grains.load(:left_pan) + world.stall.grains.load(:right_pan)
  world.stall.falling() > 0
    or not world.hand.scoop.is_idle()
    or world.hand.carry is not none
    or (in_pans > 0 and not world.stall.balance.has_both_pans())
}

// Hands over as soon as the button lights, and has to lose nothing by not waiting.
fn hurry(take player: Player) {
  while not is_lit(player) {
    expect is_anything_under_way(player.world)
    player.wait(1)
  }

  var patient = copy player
  patient.wait(4 * 60)
  expect hand_over(edit player)?.found == patient.world.stall.grains.ledger.blend_in(:jar)
}

test "however spice is sent to the jar, the button lights just when the last of it has landed" (
  spice: Spice,
  way: Way,
  seed: u32,
) {
  set_time_limit(3m)
  var player = with_jar_begun(spice, seed), rng = random.new(seed)
  send_to_jar(edit player, way, edit rng)
  hurry(player)
}

test "a grain that's tapped from beside the jar, and may drift in, is waited for" {
  var player = with_jar_begun(:chili, each(0..5))
  press(edit player, vec2(each(F32(1195), 1210), -200), 0)
  player.world.obey(:grip(false))
  hurry(player)
}

test "a pan that's pulled away just as it begins to spill is waited for" {
  var player = with_jar_begun(:turmeric, 354), rng = random.new(354)
  send_to_jar(edit player, :tip_and_pull_away, edit rng)
  hurry(player)
}

test "pouring into a pan, or sweeping the counter, doesn't dim the button" (
  spice: Spice,
  side: Side,
  seed: u32,
) {
  var player = with_jar_begun(spice, seed), rng = random.new(seed)
  player.hold(vec2(1300, 640), 30)
  player.world.obey(:sweep)
  local = vec2(between(-155, 155, edit rng), -between(80, 300, edit rng))
  press(edit player, player.world.stall.balance.pan_pose(side).to_stage(local), 0)
  for _ in 0..3 * 60 {
    expect is_lit(player)
    player.wait(1)
  }
}
