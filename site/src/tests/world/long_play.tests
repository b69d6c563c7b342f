// Long games by a restless player, who aims at the sacks, the pans, the weights and the jar, and
// often breaks off halfway.
import random { Rng }
import shading { Vec2, vec2 }
import ../../motion/sacks { sacks }
import ../../motion/stall { shape }
import ../../motion/vessels { Vessel, jar_stand }
import ../../play/hand { Pointer }
import ../../rules/customers { row_of }
import ../../rules/ledger { Place }
import ../../rules/weights { Brass, Side }
import ../../world { Command, World }
import ../helpers/audit { agrees_with_ledger }

type Aim = sack | over_pan | under_pan | weight | over_jar | heap | anywhere

// `trips` has each pair of places that some grain has gone between in one turn. The work `is_hers`
// if the stallkeeper has been seen to pour since the jar was started afresh.
type Game {
  world: World,
  rng: Rng,
  trips: Set<(Place, Place)> = Set(),
  weighed_with: Set<(Brass, Side)> = Set(),
  was_judged: Bool = false,
  is_hers: Bool = false,
}

fn Game.pick<T: Copy>(edit self, choices: [T]) -> T { choices[@rng.below(choices.size)] }

fn Game.up_to(edit self, limit: F32) -> F32 { F32(@rng.float()) * limit }

fn Game.find(edit self, aim: Aim) -> Vec2 {
  loaded = Vessel.all.filter(vessel => vessel != :scoop and @world.stall.grains.load(vessel) > 0)
  vessel = @pick(if loaded.is_empty() { [Vessel.counter] } else { loaded })
  (side, brass) = (@pick(Side.all), @pick(Brass.all))
  (sack, across, up) = (@pick(sacks), @up_to(2) - 1, @up_to(1))
  stall = @world.stall
  match aim {
    :sack => sack.mouth()
    :over_pan => stall.balance.cradle(side).to_stage(vec2(across * 150, -100 - up * 300))
    :under_pan => stall.balance.pan_pose(side).to_stage(vec2(across * 60, 20))
    :weight => stall.weight_pose(brass).to_stage(vec2(0, -shape(brass).size.y))
    :over_jar => jar_stand + vec2(across * 120, -150 - up * 400)
    :heap => {
      (pile, pose) = (stall.grains.heap(vessel).pile, stall.grains.pose(vessel))
      grain = pile.grains().max_by(grain => grain.base) else return pose.at
      pose.to_stage(grain.piece.center_at(grain.x, grain.base))
    }
    :anywhere => vec2(720 + across * 800, up * 1000 - 50)
  }
}

fn Game.wait(edit self, steps: Int) {
  for _ in 0..steps {
    (jar, was_hers) = (@world.stall.grains.load(:jar), @world.keeper is not none)
    _ = @world.step()
    if was_hers and @world.stall.grains.load(:jar) > jar { expect not @world.is_own_work }
    if @world.market.phase == :arriving { expect @world.stall.grains.load(:jar) == 0 }

    if @world.market.phase == :arriving {
      expect @world.market.order == @world.market.customer.order()
    }

    if was_hers and @world.stall.falling() > 0 { @is_hers = true }
    if @world.market.phase == :arriving { @is_hers = false }
    expect @world.is_own_work == not @is_hers
  }
}

// The player says yes to any question, though they may think about it first.
fn Game.press_button(edit self, command: Command) {
  phase = copy @world.market.phase
  has_spice = [Place.jar, :left_pan, :right_pan].any(it => @world.stall.grains.ledger.load(it) > 0)
  would_empty = command is :start_over | :show_me | :serve(_)
  should_ask = would_empty and phase == :waiting and not @is_hers and has_spice

  @world.obey(command)
  expect (@world.asked_for is not none) == should_ask
  if should_ask {
    @wait(@pick([0, 30]))
    @world.obey(:empty_them)
  }

  if command is :start_over | :show_me and phase is :waiting | :judged(_) { @is_hers = false }
}

fn Game.point(edit self, aim: Aim, is_pressed: Bool) {
  at = @find(aim)
  @world.obey(:point(Pointer { at, is_pressed }))
  @wait(@pick([0, 1, 10, 40, 90, 200]))
}

fn Game.hold(edit self, aim: Aim) {
  @point(aim, true)
  @world.obey(:grip(false))
}

fn Game.drag(edit self, from: Aim, to: [Aim]) {
  @point(from, true)
  for _ in 0..=@rng.below(2) { @point(@pick(to), true) }
  @world.obey(:grip(false))
}

fn Game.take_turn(edit self) {
  match @rng.below(21) {
    0..=5 => {
      @hold(:sack)
      @hold(@pick([Aim.over_pan, Aim.over_pan, Aim.over_jar, Aim.anywhere]))
    }
    6..=7 => @hold(:heap)
    8 => @drag(:heap, [:over_pan, :over_jar, :heap])
    9..=11 => @drag(:weight, [:over_pan, :over_pan, :anywhere])
    12..=14 => @drag(:under_pan, [:over_jar, :over_jar, :sack, :anywhere])
    15 => @point(@pick(Aim.all), true)
    16 => {
      @hold(:sack)
      @hold(:over_jar)
      @world.obey(:hand_over)
    }
    17 => @press_button(@world.next_step([], 0) else Command.sweep)
    18 => {
      line = @rng.below(@world.market.order.wants.size)
      @press_button(:swap(line))
    }
    else => {
      day = @rng.below(365)
      customer = @pick(row_of(none) + row_of(day))
      @press_button(@pick([
        Command.start_over,
        Command.sweep,
        Command.show_me,
        Command.serve(customer),
      ]))
      @wait(@pick([0, 100, 900]))
    }
  }

  @wait(@pick([0, 1, 30, 120]))
}

fn play(seed: Int) -> Game {
  var game = Game { world: World.new(seed), rng: random.new(seed) }
  for _ in 0..150 {
    before = copy game.world.stall.grains.ledger.grains
    game.take_turn()
    expect agrees_with_ledger(game.world.stall.grains)

    for id, grain in game.world.stall.grains.ledger.grains {
      expect grain.spice == before[id].spice
      if grain.place != before[id].place { game.trips.add((before[id].place, grain.place)) }
    }

    for brass in Brass.all {
      if game.world.stall.weights.spot(brass) is :pan(side) { game.weighed_with.add((brass, side)) }
    }

    if game.world.market.phase is :judged(_) { game.was_judged = true }
  }

  game
}

test "after a long game every grain comes home, and the order can still be filled" (seed: u32) {
  set_time_limit(3m)
  var game = play(seed)
  game.world.obey(:take_over)
  game.wait(4 * 60)
  game.press_button(:start_over)
  game.wait(4 * 60)
  expect game.world.stall.grains.ledger.load(:sack) == 24_000

  game.world.obey(:show_me)
  for _ in 0..150 {
    if game.world.keeper is not none { game.wait(60) }
  }

  expect game.world.market.last_verdict == :exact

  game.world.obey(:serve(:of_ten(0)))
  game.wait(4 * 60)
  expect game.world.stall.grains.ledger.load(:sack) == 24_000
}

// If the stall is rearranged and these games begin to miss, this is the test that says so.
test "long games use both pans, every weight, the jar and the counter" {
  set_time_limit(3m)
  games = List.filled_by(8, seed => play(seed))
  wanted: List<(Place, Place)> = [
    (:left_pan, :jar), (:left_pan, :sack), (:left_pan, :scoop), (:left_pan, :counter),
    (:right_pan, :jar), (:right_pan, :sack), (:right_pan, :scoop), (:right_pan, :counter),
    (:jar, :scoop), (:counter, :scoop),
  ]
  expect wanted.filter(trip => not games.any(game => game.trips.has(trip))) == []
  expect Set.of(games.flat_map(game => game.weighed_with.map(pair => pair))).size == 6
  expect games.all(game => game.was_judged)
}
