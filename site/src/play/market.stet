// The customers come one at a time, each with an order and a jar.
import shading { smoothstep }
import ../rules/customers { Customer }
import ../rules/ledger { Ledger }
import ../rules/orders { Order }
import ../rules/spices { Blend }
import ../rules/swaps { swapped }
import ../rules/verdict { Verdict, deserved, judge }

const walk_seconds: F32 = 1.5
const insisting_seconds: F32 = 3

// `found` is what was truly in the jar, and `coins` is what the player is paid.
pub data Sale { verdict: Verdict, found: Blend, coins: Int }

pub type Phase = arriving | waiting | judged(Sale) | leaving(next: Customer)

// `order` is the customer's, with any swaps. `since` is how long this phase has lasted.
// `last_verdict` is remembered while the customer leaves. They go on saying that nothing else will
// do until `insists_for` runs out.
pub type Market {
  pub readonly customer: Customer,
  pub readonly order: Order,
  pub readonly phase: Phase = :waiting,
  pub readonly since: F32 = 0,
  pub readonly last_verdict: Verdict? = none,
  insists_for: F32 = 0,
}
  // Each customer arrives with their usual order. Only its spices can change after that, and never
  // so that it can't be measured out.
  claim if @phase == :arriving { @order == @customer.order() }
  claim @order.is_like(@customer.order())
  claim @order == @customer.order() or @order.can_be_measured()
  // A sale's verdict is on this customer's order, and the cork and their face go by the same one.
  claim if @phase is :judged(sale) { is_deserved(sale, @order) and @last_verdict == sale.verdict }
  claim if @phase is :arriving | :waiting { @last_verdict is none }

spec fn is_deserved(sale: Sale, order: Order) -> Bool {
  sale.verdict == deserved(order.wanted(), sale.found)
}

pub fn Market.new() -> Market {
  first = Customer.of_ten(0)
  Market { customer: first, order: first.order() }
}

// The customer who is here, or the one who has been sent for.
pub fn Market.expected(self) -> Customer {
  if @phase is :leaving(next) { next } else { @customer }
}

fn Market.begin(edit self, phase: Phase) {
  proved require if phase is :judged(sale) { is_deserved(sale, @order) }
  proved require if phase == :arriving { @order == @customer.order() }

  (@phase, @since, @insists_for) = (phase, 0, 0)
  match phase {
    :arriving | :waiting => @last_verdict = none
    :judged(sale) => @last_verdict = sale.verdict
    :leaving(_) => {}
  }
}

pub fn Market.swap(edit self, line: Size) {
  claim @customer == old @customer and @phase == old @phase
  claim if @phase != :waiting { identical(self, old self) }

  if @phase != :waiting { return }
  if swapped(@customer, @order, line) is some(order) {
    (@order, @insists_for) = (order, 0)
  } else {
    @insists_for = insisting_seconds
  }
}

pub fn Market.is_insisting(self) -> Bool { @insists_for > 0 }

// A jar that the stallkeeper helped to fill is judged like any other, but earns the player nothing.
pub fn Market.hand_over(edit self, ledger: Ledger, is_own_work: Bool) {
  claim @customer == old @customer and @order == old @order
  claim if old @phase == :waiting {
    @phase is :judged(sale)
      and sale.found == ledger.blend_in(:jar)
      and sale.coins == if is_own_work { sale.verdict.coins } else { 0 }
  } else {
    identical(self, old self)
  }

  if @phase != :waiting { return }
  verdict = judge(@order.wanted(), ledger)
  coins = if is_own_work { verdict.coins } else { 0 }
  @begin(:judged(Sale { verdict, found: ledger.blend_in(:jar), coins }))
}

pub fn Market.try_again(edit self) {
  if @phase is :judged(_) { @begin(:waiting) }
}

pub fn Market.call_next(edit self, next: Customer) {
  if @phase is :waiting | :judged(_) { @begin(:leaving(next)) }
}

// Returns true at the moment when one customer has gone, and the next has yet to be seen.
pub fn Market.step(edit self, seconds: F32) -> Bool {
  @since += seconds
  @insists_for = max(@insists_for - seconds, 0)
  if @since < walk_seconds { return false }
  match copy @phase {
    :arriving => @begin(:waiting)
    :leaving(next) => {
      (@customer, @order) = (next, next.order())
      @begin(:arriving)
      return true
    }
    :waiting | :judged(_) => {}
  }

  false
}

// How far the customer and the jar are from the counter, from 0 to 1.
pub fn Market.distance(self) -> F32 {
  match @phase {
    :arriving => smoothstep(walk_seconds, -walk_seconds, @since) * 2
    :leaving(_) => smoothstep(0, 2 * walk_seconds, @since) * 2
    :waiting | :judged(_) => 0
  }
}

// How far the cork has been pushed into a jar that's sold, from 0 to 1.
pub fn Market.cork(self) -> F32 {
  if @last_verdict is none | some(:refused) { return 0 }
  if @phase is :judged(_) { smoothstep(0, 0.5, @since) } else { 1 }
}
