import ./motion/sacks { Sack }
import ./rules/spices { Spice }
import ./tests/helpers/audit { agrees_with_ledger }
import ./tests/helpers/player { Player, serving }

// Pours 420 of each spice straight into the jar, which is just near enough to 400.
fn scoop_into_jar(edit player: Player, spices: [Spice]) {
  for spice in spices {
    player.hold(Sack.pure(spice).mouth(), 60)
    while player.world.stall.grains.load(:scoop) > 40 {
      player.world.obey(:grip(false))
      player.point(vec2(1110, 380), true, 1)
    }

    player.world.obey(:grip(false))
    player.wait(60)
  }
}

fn coins_paid(player: Player) -> Int? {
  if player.world.market.phase is :judged(sale) { sale.coins } else { none }
}

fn run_until_judged(edit player: Player) {
  for _ in 0..120 {
    if player.world.market.phase is not :judged(_) { player.wait(60) }
  }
}

test "left alone, the stallkeeper serves every customer exactly, and begins again" {
  set_time_limit(3m)
  var player = Player { world: World.new(3) }
  for number in 0..=10 {
    run_until_judged(edit player)
    expect player.world.market.customer == :of_ten(number % 10)
      and player.world.market.last_verdict == :exact
    expect agrees_with_ledger(player.world.stall.grains) and coins_paid(player) == 0

    player.wait(7 * 60)
    expect player.world.stall.grains.load(:jar) == 0
  }
}

test "a press takes over from the stallkeeper, and a passing pointer doesn't" {
  var player = Player { world: World.new(1) }
  player.world.obey(:point(Pointer { at: vec2(600, 100) }))
  expect player.world.keeper is not none

  player.hold(vec2(600, 100), 30 * 60)
  expect player.world.keeper is none and player.world.stall.grains.ledger.load(:sack) == 24_000
}

test "a jar is judged by what's in it, though it never went near the scales" {
  var player = Player { world: World.new(1) }
  scoop_into_jar(edit player, [:peppercorn, :turmeric])
  player.world.obey(:hand_over)
  expect player.world.market.last_verdict == :refused and coins_paid(player) == 0

  player.world.obey(:start_over)
  player.wait(2 * 60)
  expect player.world.stall.grains.load(:jar) == 0
  scoop_into_jar(edit player, [:peppercorn, :turmeric, :star_anise])
  player.world.obey(:hand_over)
  expect player.world.market.phase is :judged(sale)
    and sale.found.carats == [420, 420, 420, 0, 0, 0]
  expect player.world.market.last_verdict == :fair and coins_paid(player) == 2
}

test "a jar that the stallkeeper began earns nothing, until the player starts over" {
  var player = Player { world: World.new(1) }
  player.world.obey(:show_me)
  while player.world.stall.grains.load(:jar) < 400 { player.wait(60) }
  player.world.obey(:take_over)
  player.wait(3 * 60)
  scoop_into_jar(edit player, [:turmeric, :star_anise])
  player.world.obey(:hand_over)
  expect player.world.market.last_verdict == :fair and coins_paid(player) == 0

  player.world.obey(:start_over)
  scoop_into_jar(edit player, [:peppercorn, :turmeric, :star_anise])
  player.world.obey(:hand_over)
  expect coins_paid(player) == 2
}

test "a sale is paid for once, whatever follows it in the same frame" {
  next = each(Command.hand_over, Command.start_over, Command.show_me, Command.serve(:of_ten(4)))
  var player = Player { world: World.new(1) }
  scoop_into_jar(edit player, [:peppercorn, :turmeric, :star_anise])
  expect player.world.obey_all([:hand_over, next]) == [Payment { customer: :of_ten(0), coins: 2 }]
  expect player.world.obey_all([:hand_over]) == []
}

test "an empty jar can't be handed over" {
  var player = Player { world: World.new(1) }
  player.world.obey(:hand_over)
  expect player.world.market.phase == :waiting
}

test "the next customer has the weights for their own order" {
  var player = serving(:of_ten(3))
  expect player.world.market.customer == :of_ten(3) and player.world.market.phase == :waiting
  expect player.world.stall.weight_at(vec2(158, 650)) == :large
    and player.world.stall.weight_at(vec2(88, 650)) is none
}

type Turn = wait(u8) | press(u8, u8) | hand_over | start_over | sweep | show_me | serve(Customer)
type Turns = List<Turn> where it.size <= 8

test "whenever the player breaks in, no grain is lost, and the stallkeeper can still fill the order" (
  turns: Turns,
) {
  set_time_limit(3m)
  var player = Player { world: World.new(1) }
  player.wait(6 * 60)
  for turn in turns {
    match turn {
      :wait(seconds) => player.wait(Int(seconds % 12) * 60)
      :press(x, y) => {
        at = vec2(F32((Int(x) * 397 + 825) % 1440), F32((Int(y) * 263 + 570) % 900))
        player.world.obey(:point(Pointer { at, is_pressed: true }))
      }
      :hand_over => player.world.obey(:hand_over)
      :start_over => player.world.obey(:start_over)
      :sweep => player.world.obey(:sweep)
      :show_me => player.world.obey(:show_me)
      :serve(customer) => player.world.obey(:serve(customer))
    }

    player.world.obey(:empty_them)
    player.wait(20)
    expect agrees_with_ledger(player.world.stall.grains)
  }

  // She can't be asked while a customer is still walking up.
  player.world.obey(:take_over)
  player.wait(4 * 60)
  player.world.obey(:show_me)
  player.world.obey(:empty_them)
  run_until_judged(edit player)
  expect player.world.market.last_verdict == :exact
}

test "a second showing doesn't leave stars wedged in the pan" {
  var player = Player { world: World.new(1) }
  player.wait(6 * 60)
  for command in [Command.start_over, Command.start_over, Command.hand_over, Command.show_me] {
    player.world.obey(command)
    player.wait(20)
  }

  player.wait(4 * 60)
  player.world.obey(:show_me)
  run_until_judged(edit player)
  expect player.world.market.last_verdict == :exact
}

fn jar_of(player: Player) -> [Int; 6] { player.world.stall.grains.ledger.blend_in(:jar).carats }

test "a pan that's pulled away from the jar spills nothing into it after the verdict" {
  var player = Player { world: World.new(1) }
  scoop_into_jar(edit player, [:turmeric])
  player.hold(Sack.pure(:mustard).mouth(), 60)
  player.hold(vec2(835, 420), 4 * 60)

  // The pan begins to tip into the jar, and is then pulled away and let go.
  player.point(player.world.stall.balance.pan_pose(:right).to_stage(vec2(0, 20)), true, 5)
  player.point(vec2(1100, 500), true, each(90, 120))
  player.point(vec2(990, each(F32(100), 300)), false, 1)
  while not player.world.can_hand_over() { player.wait(1) }
  player.world.obey(:hand_over)
  judged = jar_of(player)
  player.wait(3 * 60)
  expect player.world.market.phase is :judged(sale) and sale.found.carats == judged
  expect jar_of(player) == judged
}

test "taking over at the moment when she reaches the jar doesn't earn her coins" {
  var player = Player { world: World.new(1) }
  player.world.obey(:show_me)
  while player.world.hand.carry is none or player.world.hand.pointer.at.x <= jar_stand.x - 105 {
    player.wait(1)
  }

  player.world.obey(:take_over)
  player.wait(6 * 60)
  expect jar_of(player) == [400, 0, 0, 0, 0, 0] and not player.world.is_own_work
}

test "nothing works the stall while the question is open, and a yes counts once" {
  var player = Player { world: World.new(1) }
  scoop_into_jar(edit player, [:turmeric])
  player.hold(vec2(1300, 600), 2 * 60)
  player.world.obey(:show_me)
  before = copy player.world.stall.grains.ledger.grains
  on_sack = Command.point(Pointer { at: Sack.mixed.mouth(), is_pressed: true })
  commands = [on_sack, :grip(true), :hand_over, :sweep, :start_over, :serve(:of_ten(4))]
  expect player.world.obey_all(commands) == []
  player.wait(4 * 60)
  expect player.world.stall.grains.load(:counter) > 0
    and player.world.stall.grains.ledger.grains == before
  expect player.world.market.phase == :waiting and player.world.asked_for == :show_me

  player.world.obey(:empty_them)
  player.wait(20 * 60)
  player.world.obey(:empty_them)
  expect player.world.keeper is not none and jar_of(player) == [400, 0, 0, 0, 0, 0]
}

test "a market customer has their own brass, is paid for as themselves, and waits for the player" {
  customer = Customer.of_day(11, each(0..5))
  var player = Player { world: World.new(1) }
  player.wait(20 * 60)
  player.world.obey(:serve(customer))
  player.wait(30 * 60)
  expect player.world.market.customer == customer and player.world.keeper is none
  expect player.world.stall.grains.ledger.load(:sack) == 24_000
  expect Brass.all.filter(brass => player.world.stall.weights.spot(brass) == :rack)
    == customer.order().provided

  for move in customer.order().method { expect player.make(move) }
  expect player.world.obey_all([:hand_over]) == [Payment { customer, coins: 3 }]
}
