// What the customer asks for, and what they make of the jar.
import ../play/market { Sale }
import ../rules/best { is_perfect, takings_of }
import ../rules/orders { Order }
import ../rules/verdict { Line, lines_for }
import ../rules/year { Day }
import ./session
import ./takings
import ./words

pub view OrderCard() {
  live customer = session.report.customer
  live order = @customer.order()

  <section class="order" aria-label="The order" class.away={session.report.is_walking()}>
    <small>{words.heading(@customer)}</small>
    if session.report.phase is :judged(sale) {
      <Judgment order={@order} sale={sale}/>
      if sale.verdict != :refused and @customer.closes_day() is some(day) { <EndOfDay day={day}/> }
    } else {
      <h2>{request(@order)}</h2>
      <ul>
        for want in @order.wants key want.spice {
          <li data-spice={want.spice.name}><b>"{want.carats}"</b>" {want.spice.label}"</li>
        }
      </ul>
      <details key={@customer.position()}>
        <summary>"Hint"</summary>
        match @order.hint {
          :advice(advice) => <span class="hint">{advice}</span>
          :steps(steps) => <ol class="hint">
            for k, step in steps key k { <li><b>"{k + 1}."</b>" {step}"</li> }
          </ol>
        }
      </details>
    }
  </section>
}

fn request(order: Order) -> Text {
  is_equal = order.wants.size > 1 and order.wants.all(want => want.carats == order.wants[0].carats)
  if is_equal { "Equal weights, please, in carats:" } else { "In carats, please:" }
}

view Judgment(order: Order, sale: Sale) {
  <h2 role="status">
    match sale.verdict {
      :exact => "True to the last grain!"
      :fair => "That's fair measure."
      :refused => "That isn't what I asked for."
    }
  </h2>
  <ul>
    for line in lines_for(order.wanted(), sale.found) key line.spice {
      Line { spice, wanted, found, is_wrong } = line
      <li data-spice={spice.name} class.wrong={is_wrong}>
        <b>"{found}"</b>" {spice.label}"
        if found != wanted { <i>" {discrepancy(wanted, found)}"</i> }
      </li>
    }
  </ul>
  <p>
    if sale.verdict == :refused {
      "No sale."
    } else if sale.coins > 0 {
      "You're paid {sale.coins} coins."
    } else {
      "The stallkeeper takes the coins."
    }
  </p>
}

view EndOfDay(day: Day) {
  <p class="end-of-day">"The day's coins: {takings_of(takings.best, day)}"</p>
  if is_perfect(takings.best, day) { <p class="end-of-day">"A perfect day!"</p> }
}

fn discrepancy(wanted: Int, found: Int) -> Text {
  if wanted == 0 { return "unasked" }
  if found < wanted { "{wanted - found} short" } else { "{found - wanted} over" }
}
