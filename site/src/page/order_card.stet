// What the customer asks for, and what they make of the jar.
import icons { Icon }
import ../play/market { Sale }
import ../rules/best { is_perfect, takings_of }
import ../rules/orders { Order, Want }
import ../rules/verdict { Line, lines_for }
import ../rules/year { Day }
import ./gestures { Button }
import ./session
import ./takings
import ./words

pub view OrderCard() {
  live customer = session.report.customer
  live order = session.report.order

  <section class="order" aria-label="The order" class.away={session.report.is_walking()}>
    <small>{words.heading(@customer)}</small>
    if session.report.phase is :judged(sale) {
      <Judgment order={@order} sale={sale}/>
      if sale.verdict != :refused and @customer.closes_day() is some(day) { <EndOfDay day={day}/> }
    } else {
      <h2 class="request" class.insisting={session.report.is_insisting}>
        <span>{request(@order)}</span>
        <strong role="status">
          if session.report.is_insisting { "Nothing else will do." }
        </strong>
      </h2>
      <ul>
        // A line keeps the focus when its spice changes.
        for line, want in @order.wants key line { <Wanted line={line} want={want}/> }
      </ul>
      <details key={@customer.position()}>
        <summary on.click={press_hint(event)}>"Hint"</summary>
        match @order.hint {
          :advice(advice) => <span class="hint">{advice}</span>
          :steps(steps) => <ol class="hint">
            for k, step in steps key k { <li><b>"{k + 1}."</b>" {step}"</li> }
          </ol>
        }
      </details>
    }
  </section>
}

// The card moves as its hint opens or closes, and a double click does that just once.
fn press_hint(click: PointerEvent) {
  if gestures.is_rest_of(:uncovering, click) { return click.prevent_default() }
  gestures.note(:uncovering, click)
}

view Wanted(line: Size, want: Want) {
  <li data-spice={want.spice.name}>
    // A key that's held swaps once, and not at all if it was pressed to answer the question.
    <Button
      class="plain"
      aria-description="Offer another spice instead"
      disabled={session.report.is_walking()}
      on.press={session.swap(line)}
      on.keydown.enter={gestures.ignore_if_held(event)}
    >
      <span><b>"{want.carats}"</b>" {want.spice.label}"</span>
      <Icon name={icons.arrow_right_left}/>
    </Button>
  </li>
}

fn request(order: Order) -> Text {
  is_equal = order.wants.size > 1 and order.wants.all(want => want.carats == order.wants[0].carats)
  if is_equal { "Equal weights, please, in carats:" } else { "In carats, please:" }
}

view Judgment(order: Order, sale: Sale) {
  <h2 role="status">
    match sale.verdict {
      :exact => "True to the last grain!"
      :fair => "That's fair measure."
      :refused => "That isn't what I asked for."
    }
  </h2>
  <ul>
    for line in lines_for(order.wanted(), sale.found) key line.spice {
      Line { spice, wanted, found, is_wrong } = line
      <li data-spice={spice.name} class.wrong={is_wrong}>
        <b>"{found}"</b>" {spice.label}"
        if found != wanted { <i>" {discrepancy(wanted, found)}"</i> }
      </li>
    }
  </ul>
  <p>
    if sale.verdict == :refused {
      "No sale."
    } else if sale.coins > 0 {
      "You're paid {sale.coins} coins."
    } else {
      "The stallkeeper takes the coins."
    }
  </p>
}

view EndOfDay(day: Day) {
  <p class="end-of-day">"The day's coins: {takings_of(takings.best, day)}"</p>
  if is_perfect(takings.best, day) { <p class="end-of-day">"A perfect day!"</p> }
}

fn discrepancy(wanted: Int, found: Int) -> Text {
  if wanted == 0 { return "unasked" }
  if found < wanted { "{wanted - found} short" } else { "{found - wanted} over" }
}
