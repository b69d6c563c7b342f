// The whole world, without its picture: the stall, whoever is working it, and the customer.
import shading { Vec2, vec2 }
import ./layout
import ./motion/dust { Dust }
import ./motion/grains { Landing }
import ./motion/stall { Stall, scoop_rest }
import ./motion/vessels { Vessel, jar_stand }
import ./play/hand { Hand, Pointer }
import ./play/keeper { Keeper }
import ./play/market { Market, Sale }
import ./play/tipping { may_spill_into_jar }
import ./rules/best { Coins, next_after }
import ./rules/customers { Customer }
import ./rules/orders
import ./rules/swaps { swapped }
import ./rules/weights { Brass, Side }
import ./rules/year { Day }

pub const step_seconds: F32 = 1.0 / 60.0

// How long the stallkeeper leaves a verdict to be read.
const reading_seconds: F32 = 4

// How far to the right the customers come from.
pub const street_length: F32 = 820

// `nudge` and `grip` move and press the hand from where it is, as keys do. `keep_working` and
// `empty_them` are the answers to the question of whether to empty the jar and the pans. `swap`
// offers another spice for a line of the order.
pub type Command =
  | point(Pointer)
  | nudge(Vec2)
  | grip(Bool)
  | hand_over
  | start_over
  | sweep
  | show_me
  | take_over
  | serve(Customer)
  | swap(line: Size)
  | keep_working
  | empty_them

pub data Payment { customer: Customer, coins: Coins }

// The stallkeeper `is_minding` the stall until the player first steps in, and serves one customer
// after another. The jar `is_own_work` if she has poured no grain since it was started afresh.
// While the question is open, `asked_for` is the command that's waiting for a yes.
pub type World {
  pub readonly stall: Stall,
  pub readonly hand: Hand = Hand.new(),
  pub readonly market: Market = Market.new(),
  pub readonly keeper: Keeper? = none,
  pub readonly dust: Dust = Dust.new(),
  pub readonly time: F64 = 0,
  is_minding: Bool = true,
  pub readonly is_own_work: Bool = true,
  pub readonly asked_for: Command? = none,
}
  // The weights that are out, in a pan or anywhere else, are just those that this order provides.
  claim every brass: Brass {
    (@stall.weights.spot(brass) != :away) == @market.order.provided.has(brass)
  }
  // For as long as a sale stands, it shows what's truly in the jar, and pays the verdict's coins.
  claim if @market.phase is :judged(sale) {
    sale.found == @stall.grains.ledger.blend_in(:jar)
      and sale.coins == if @is_own_work { sale.verdict.coins } else { 0 }
  }
  // Each new customer's jar begins as the player's own work.
  claim if @market.phase == :arriving { @is_own_work }
  // Only the commands that would empty the jar wait for a yes.
  claim @asked_for is none | some(:start_over | :show_me | :serve(_))
  // Nobody works the stall unless a customer is waiting.
  claim @market.phase == :waiting or (@keeper is none and @hand.is_at_rest())

pub fn World.new(seed: Int) -> World {
  var world = World { stall: Stall.new(Market.new().order.provided, seed) }
  world.call_keeper()
  world
}

fn World.can_hand_over(self) -> Bool {
  @market.phase == :waiting
    and @stall.grains.load(:jar) > 0
    and @hand.carry is none
    and not @is_jar_filling()
}

// Some spice is on its way into the jar, from the scoop, from a pan or through the air. How near
// each has to be is set out in motion/jar.stet.
fn World.is_jar_filling(self) -> Bool {
  @hand.scoop.is_pouring_into_jar(@stall, @hand.pointer.at)
    or Side.all.any(side => may_spill_into_jar(@stall, side))
    or @stall.grains.flying.any(grain => grain.is_bound_for_jar())
}

// What moves the sale along from here, if anything can.
pub fn World.next_step(self, best: [Coins], last_played: Day) -> Command? {
  match @market.phase {
    :judged(Sale { verdict: :refused, .. }) => :start_over
    :judged(_) => :serve(next_after(best, @market.customer, last_played))
    else => if @can_hand_over() { :hand_over } else { none }
  }
}

// Obeys a frame's commands in turn, and returns what the player was paid. The world can't be asked
// that afterward, since a later command may have sent the customer away.
pub fn World.obey_all(edit self, commands: [Command]) -> List<Payment> {
  var payments = List<Payment>()
  for command in commands {
    was_waiting = @market.phase == :waiting
    @obey(command)
    if was_waiting and @market.phase is :judged(sale) and sale.coins > 0 {
      payments.push(Payment { customer: @market.customer, coins: sale.coins })
    }
  }

  payments
}

// The player has stepped in, and has spice of their own that they've yet to hand over.
spec fn World.holds_players_work(self) -> Bool {
  ledger = @stall.grains.ledger
  not @is_minding
    and @is_own_work
    and @market.phase == :waiting
    and (ledger.load(:jar) > 0 or ledger.load(:left_pan) > 0 or ledger.load(:right_pan) > 0)
}

// The jar and each pan hold as much of every spice as they did.
spec fn World.has_same_work_as(self, before: World) -> Bool {
  @stall.grains.in_jar() == before.stall.grains.in_jar()
    and @stall.grains.ledger.blend_in(:left_pan) == before.stall.grains.ledger.blend_in(:left_pan)
    and @stall.grains.ledger.blend_in(:right_pan) == before.stall.grains.ledger.blend_in(:right_pan)
}

pub fn World.obey(edit self, command: Command) {
  spec before = old self
  spec was_judged = before.market.phase is :judged(_)

  // Handing over has this customer judge the jar as it is, and no other command makes a sale.
  claim if command == :hand_over and not was_judged {
    (@market.phase is :judged(_))
      == (before.market.phase == :waiting
        and before.stall.grains.ledger.load(:jar) > 0
        and before.hand.carry is none
        and not before.is_jar_filling()
        and before.asked_for is none)
  }

  claim if @market.phase is :judged(sale) {
    sale.found == before.stall.grains.in_jar()
      and if was_judged { @market.phase == before.market.phase } else { command == :hand_over }
  }

  claim @market.customer == before.market.customer

  // A swap is made just when a customer waits and the question isn't open, and nothing else changes
  // the order.
  spec can_swap = before.market.phase == :waiting and before.asked_for is none
  claim if command is :swap(line) and can_swap {
    @market.order == (swapped(@market.customer, before.market.order, line) else before.market.order)
  } else {
    @market.order == before.market.order
  }

  // A swap asks nothing. Once the player has stepped in, it moves no grain, and no brass but what
  // the stallkeeper lets go of.
  claim if command is :swap(_) { identical(@asked_for, before.asked_for) }
  claim if command is :swap(_) and not before.is_minding {
    identical(@stall.grains, before.stall.grains)
      and @is_own_work == before.is_own_work
      and if before.keeper is none { @stall.weights == before.stall.weights }
  }

  // No button or shortcut takes any of the player's own work out of the jar or the pans, without
  // their yes.
  spec is_yes = command == :empty_them and before.asked_for is not none
  claim if before.holds_players_work()
      and not is_yes
      and command is not :point(_) | :nudge(_) | :grip(_) {
    @has_same_work_as(before)
  }

  match command {
    :keep_working => @asked_for = none
    :empty_them => if @asked_for.take() is some(asked_for) { @carry_out(asked_for) }
    _ if @asked_for is not none => {}
    :start_over | :show_me | :serve(_) if @has_work_to_lose() => {
      @point(Pointer { at: @hand.pointer.at })
      @asked_for = command
    }
    else => @carry_out(command)
  }
}

fn World.has_work_to_lose(self) -> Bool {
  vessels = [Vessel.jar, Vessel.left_pan, Vessel.right_pan]
  @market.phase == :waiting and @is_own_work and vessels.any(it => @stall.grains.load(it) > 0)
}

fn World.carry_out(edit self, command: Command) {
  claim if not old @is_minding and command is :hand_over | :sweep | :take_over | :swap(_) {
    @has_same_work_as(old self)
  }

  // A pointer that only passes over the stall doesn't interrupt the stallkeeper.
  is_passing = command is :point(Pointer { is_pressed: false, .. }) | :grip(false)
  if is_passing and (@keeper is not none or @is_minding) { return }
  if command == :hand_over and not @can_hand_over() { return }
  if command is :swap(_) and @market.phase != :waiting { return }

  // A newcomer mustn't pay for a show that they never asked for, so they begin on a clear stall.
  is_stepping_in = @is_minding and @market.phase == :waiting
  @dismiss_keeper()
  if is_stepping_in and command != :hand_over { @start_over() }

  match command {
    :point(pointer) => @point(pointer)
    :nudge(way) => {
      at = (@hand.pointer.at + way).max(Vec2.zero()).min(layout.stage)
      @point(Pointer { ..@hand.pointer, at })
    }
    :grip(is_pressed) => @point(Pointer { ..@hand.pointer, is_pressed })
    :hand_over => @hand_over()
    :start_over => @start_over()
    :sweep => @stall.grains.sweep(:counter)
    :show_me => {
      @start_over()
      @call_keeper()
    }
    :take_over | :keep_working | :empty_them => {}
    :serve(customer) => @serve(customer)
    :swap(line) => @market.swap(line)
  }
}

// Nothing can be touched once the jar has been handed over, or while a customer is walking.
fn World.point(edit self, pointer: Pointer) {
  if @market.phase == :waiting { @hand.point(edit @stall, pointer) }
}

fn World.call_keeper(edit self) {
  if @market.phase == :waiting { @keeper = Keeper.new(@market.order.method, @hand.pointer.at) }
}

fn World.dismiss_keeper(edit self) {
  @is_minding = false
  if @keeper.take() is none { return }

  // A grain that she was about to pour stays in the scoop, or it would pass for the player's.
  @hand.point(edit @stall, Pointer { at: @hand.pointer.at })
  @hand.stop_pouring()
}

fn World.hand_over(edit self) {
  proved require @keeper is none

  // No jar is judged while a grain is falling inside it.
  claim if @market.phase != old @market.phase {
    every grain in old @stall.grains.flying { grain.course != :in_jar }
  }

  if not @can_hand_over() { return }
  @put_down_tools()
  @market.hand_over(@stall.grains.ledger, @is_own_work)
}

fn World.start_over(edit self) {
  @market.try_again()
  if @market.phase != :waiting { return }
  @clear_scales()
  @stall.grains.sweep(:jar)
  @is_own_work = true
}

// A customer only carries away spice that they've accepted.
fn World.serve(edit self, customer: Customer) {
  proved require @keeper is none

  if @market.phase is not :waiting | :judged(_) { return }
  @clear_scales()
  if @market.last_verdict is none | some(:refused) { @stall.grains.sweep(:jar) }
  @market.call_next(customer)
}

// The hand is at rest, and nothing that bears on the sale has changed.
spec fn World.is_tidied_from(self, before: World) -> Bool {
  @hand.is_at_rest()
    and @stall.grains.in_jar() == before.stall.grains.in_jar()
    and identical(@market, before.market)
    and identical(@keeper, before.keeper)
    and @is_own_work == before.is_own_work
    and identical(@asked_for, before.asked_for)
}

fn World.put_down_tools(edit self) {
  claim @is_tidied_from(old self) and @has_same_work_as(old self)

  @hand.point(edit @stall, Pointer { at: scoop_rest })
  @hand = Hand.new()
  @stall.grains.recall()
  @stall.grains.sweep(:scoop)
}

fn World.clear_scales(edit self) {
  claim @is_tidied_from(old self)

  @put_down_tools()
  for vessel in [Vessel.left_pan, Vessel.right_pan, Vessel.counter] { @stall.grains.sweep(vessel) }
  @stall.provide(@market.order.provided)
}

// Moves the world on by one step, and returns the grains that landed in it.
pub fn World.step(edit self) -> List<Landing> {
  // A sale isn't judged again, and only the stallkeeper hands over a jar without being told to.
  claim if @market.phase is :judged(_) {
    @market.phase == old @market.phase or old @keeper is not none
  }

  // The order stays as it is until the next customer brings their own.
  claim @market.order == old @market.order or @market.phase == :arriving

  @time += step_seconds
  if @market.step(step_seconds) {
    @stall.grains.restock_from(:jar)
    @stall.provide(@market.order.provided)
    @is_own_work = true
  }

  @stall.jar_at = jar_stand + vec2(@market.distance() * street_length, 0)
  @step_work()

  // Nothing more falls into a jar once it's in the customer's hands.
  @stall.is_jar_open = @market.phase == :waiting
  landings = @stall.step(step_seconds)
  @dust.step(landings, step_seconds)
  landings
}

// Moves the hand on, whoever's it is. The jar becomes the stallkeeper's with the first grain that
// she pours, and since she begins with the scoop empty, that's the first to leave it.
fn World.step_work(edit self) {
  in_scoop = @stall.grains.load(:scoop)
  @step_keeper()
  @hand.step(edit @stall, step_seconds)
  has_keeper_poured = @keeper is not none and @stall.grains.load(:scoop) < in_scoop
  if has_keeper_poured { @is_own_work = false }
}

fn World.step_keeper(edit self) {
  if edit @keeper is some(keeper) {
    @hand.point(edit @stall, keeper.step(@stall, @hand, step_seconds))
    if keeper.current() is none {
      @keeper = none
      @hand_over()
    }
  } else if @is_minding {
    @call_keeper()
    is_read = @market.phase is :judged(_) and @market.since > reading_seconds
    if is_read and @market.customer is :of_ten(number) { @serve(:of_ten(orders.next(number))) }
  }
}
