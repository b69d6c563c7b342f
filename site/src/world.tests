import ./motion/sacks { Sack }
import ./rules/spices { Spice }
import ./tests/helpers/audit { agrees_with_ledger }
import ./tests/helpers/player { Player }

fn run(edit world: World, seconds: Int) {
  for _ in 0..seconds * 60 { _ = world.step() }
}

fn hold(edit world: World, at: shading.Vec2, seconds: Int) {
  world.obey(:point(Pointer { at, is_pressed: true }))
  run(edit world, seconds)
  world.obey(:point(Pointer { at }))
  run(edit world, 1)
}

// Pours 420 of each spice straight into the jar, which is just near enough to 400.
fn scoop_into_jar(edit world: World, spices: [Spice]) {
  for spice in spices {
    hold(edit world, Sack.pure(spice).mouth(), 1)
    while world.stall.grains.load(:scoop) > 40 {
      world.obey(:grip(false))
      world.obey(:point(Pointer { at: vec2(1110, 380), is_pressed: true }))
      _ = world.step()
    }

    world.obey(:grip(false))
    run(edit world, 1)
  }
}

fn coins_paid(world: World) -> Int? {
  if world.market.phase is :judged(sale) { sale.coins } else { none }
}

fn run_until_judged(edit world: World) {
  for _ in 0..120 {
    if world.market.phase is not :judged(_) { run(edit world, 1) }
  }
}

test "left alone, the stallkeeper serves every customer exactly, and begins again" {
  set_time_limit(3m)
  var world = World.new(3)
  for number in 0..=10 {
    run_until_judged(edit world)
    expect world.market.customer == :of_ten(number % 10) and world.market.last_verdict == :exact
    expect agrees_with_ledger(world.stall.grains) and coins_paid(world) == 0

    run(edit world, 7)
    expect world.stall.grains.load(:jar) == 0
  }
}

test "a press takes over from the stallkeeper, and a passing pointer doesn't" {
  var world = World.new(1)
  world.obey(:point(Pointer { at: vec2(600, 100) }))
  expect world.keeper is not none

  hold(edit world, vec2(600, 100), 30)
  expect world.keeper is none and world.stall.grains.ledger.load(:sack) == 24_000
}

test "a jar is judged by what's in it, though it never went near the scales" {
  var world = World.new(1)
  scoop_into_jar(edit world, [:peppercorn, :turmeric])
  world.obey(:hand_over)
  expect world.market.last_verdict == :refused and coins_paid(world) == 0

  world.obey(:start_over)
  run(edit world, 2)
  expect world.stall.grains.load(:jar) == 0
  scoop_into_jar(edit world, [:peppercorn, :turmeric, :star_anise])
  world.obey(:hand_over)
  expect world.market.phase is :judged(sale) and sale.found.carats == [420, 420, 420, 0, 0, 0]
  expect world.market.last_verdict == :fair and coins_paid(world) == 2
}

test "a jar that the stallkeeper began earns nothing, until the player starts over" {
  var world = World.new(1)
  world.obey(:show_me)
  while world.stall.grains.load(:jar) < 400 { run(edit world, 1) }
  world.obey(:take_over)
  run(edit world, 3)
  scoop_into_jar(edit world, [:turmeric, :star_anise])
  world.obey(:hand_over)
  expect world.market.last_verdict == :fair and coins_paid(world) == 0

  world.obey(:start_over)
  scoop_into_jar(edit world, [:peppercorn, :turmeric, :star_anise])
  world.obey(:hand_over)
  expect coins_paid(world) == 2
}

test "a sale is paid for once, whatever follows it in the same frame" {
  next = each(Command.hand_over, Command.start_over, Command.show_me, Command.serve(:of_ten(4)))
  var world = World.new(1)
  scoop_into_jar(edit world, [:peppercorn, :turmeric, :star_anise])
  expect world.obey_all([:hand_over, next]) == [Payment { customer: :of_ten(0), coins: 2 }]
  expect world.obey_all([:hand_over]) == []
}

test "an empty jar can't be handed over" {
  var world = World.new(1)
  world.obey(:hand_over)
  expect world.market.phase == :waiting
}

test "the next customer has the weights for their own order" {
  var world = World.new(1)
  world.obey(:serve(:of_ten(3)))
  run(edit world, 4)
  expect world.market.customer == :of_ten(3) and world.market.phase == :waiting
  expect world.stall.weight_at(vec2(158, 650)) == :large
    and world.stall.weight_at(vec2(88, 650)) is none
}

type Turn = wait(u8) | press(u8, u8) | hand_over | start_over | sweep | show_me | serve(Customer)
type Turns = List<Turn> where it.size <= 8

test "whenever the player breaks in, no grain is lost, and the stallkeeper can still fill the order" (
  turns: Turns,
) {
  set_time_limit(3m)
  var world = World.new(1)
  run(edit world, 6)
  for turn in turns {
    match turn {
      :wait(seconds) => run(edit world, seconds % 12)
      :press(x, y) => {
        at = vec2(F32((Int(x) * 397 + 825) % 1440), F32((Int(y) * 263 + 570) % 900))
        world.obey(:point(Pointer { at, is_pressed: true }))
      }
      :hand_over => world.obey(:hand_over)
      :start_over => world.obey(:start_over)
      :sweep => world.obey(:sweep)
      :show_me => world.obey(:show_me)
      :serve(customer) => world.obey(:serve(customer))
    }

    world.obey(:empty_them)
    for _ in 0..20 { _ = world.step() }
    expect agrees_with_ledger(world.stall.grains)
  }

  // She can't be asked while a customer is still walking up.
  world.obey(:take_over)
  run(edit world, 4)
  world.obey(:show_me)
  world.obey(:empty_them)
  run_until_judged(edit world)
  expect world.market.last_verdict == :exact
}

test "a second showing doesn't leave stars wedged in the pan" {
  var world = World.new(1)
  run(edit world, 6)
  for command in [Command.start_over, Command.start_over, Command.hand_over, Command.show_me] {
    world.obey(command)
    for _ in 0..20 { _ = world.step() }
  }

  run(edit world, 4)
  world.obey(:show_me)
  run_until_judged(edit world)
  expect world.market.last_verdict == :exact
}

fn jar_of(world: World) -> [Int; 6] { world.stall.grains.ledger.blend_in(:jar).carats }

fn point(edit world: World, at: Vec2, is_pressed: Bool, steps: Int) {
  world.obey(:point(Pointer { at, is_pressed }))
  for _ in 0..steps { _ = world.step() }
}

test "a pan that's pulled away from the jar spills nothing into it after the verdict" {
  var world = World.new(1)
  scoop_into_jar(edit world, [:turmeric])
  hold(edit world, Sack.pure(:mustard).mouth(), 1)
  hold(edit world, vec2(835, 420), 4)

  // The pan begins to tip into the jar, and is then pulled away and let go.
  point(edit world, world.stall.balance.pan_pose(:right).to_stage(vec2(0, 20)), true, 5)
  point(edit world, vec2(1100, 500), true, each(90, 120))
  point(edit world, vec2(990, each(F32(100), 300)), false, 1)
  while not world.can_hand_over() { _ = world.step() }
  world.obey(:hand_over)
  judged = jar_of(world)
  run(edit world, 3)
  expect world.market.phase is :judged(sale) and sale.found.carats == judged
  expect jar_of(world) == judged
}

test "taking over at the moment when she reaches the jar doesn't earn her coins" {
  var world = World.new(1)
  world.obey(:show_me)
  while world.hand.carry is none or world.hand.pointer.at.x <= jar_stand.x - 105 {
    _ = world.step()
  }

  world.obey(:take_over)
  run(edit world, 6)
  expect jar_of(world) == [400, 0, 0, 0, 0, 0] and not world.is_own_work
}

test "nothing works the stall while the question is open, and a yes counts once" {
  var world = World.new(1)
  scoop_into_jar(edit world, [:turmeric])
  hold(edit world, vec2(1300, 600), 2)
  world.obey(:show_me)
  before = copy world.stall.grains.ledger.grains
  on_sack = Command.point(Pointer { at: Sack.mixed.mouth(), is_pressed: true })
  expect world.obey_all([on_sack, :grip(true), :hand_over, :sweep, :start_over, :serve(:of_ten(4))])
    == []
  run(edit world, 4)
  expect world.stall.grains.load(:counter) > 0 and world.stall.grains.ledger.grains == before
  expect world.market.phase == :waiting and world.asked_for == :show_me

  world.obey(:empty_them)
  run(edit world, 20)
  world.obey(:empty_them)
  expect world.keeper is not none and jar_of(world) == [400, 0, 0, 0, 0, 0]
}

test "a market customer has their own brass, is paid for as themselves, and waits for the player" {
  customer = Customer.of_day(11, each(0..5))
  var world = World.new(1)
  run(edit world, 20)
  world.obey(:serve(customer))
  run(edit world, 30)
  expect world.market.customer == customer and world.keeper is none
  expect world.stall.grains.ledger.load(:sack) == 24_000
  expect Brass.all.filter(brass => world.stall.weights.spot(brass) == :rack)
    == customer.order().provided

  var player = Player { world }
  for move in customer.order().method { expect player.make(move) }
  expect player.world.obey_all([:hand_over]) == [Payment { customer, coins: 3 }]
}
