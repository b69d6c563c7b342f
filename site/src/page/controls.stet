// The buttons, and the row of customers with what each has paid.
import icons { Icon }
import ../rules/best { best_for }
import ../rules/customers { row_of }
import ../world { Command }
import ./clicks
import ./session
import ./sound
import ./takings
import ./words

// The second half of a double click that closes a dialog, or moves the card, may fall on one of
// these buttons.
fn press(command: Command, event: PointerEvent) {
  if not clicks.is_rest_of_shift(event) { session.send(command) }
}

pub view Controls(on.help) {
  live is_walking = session.report.is_walking()

  <section class="controls" aria-label="Controls" on.click={clicks.note_opening(event)}>
    <MainButton/>
    <div class="tools">
      <button disabled={@is_walking} on.click={press(:show_me, event)}>"Show me"</button>
      <Tool label="Start over" disabled={@is_walking} on.click={press(:start_over, event)}>
        <Icon name={icons.rotate_ccw}/>
      </Tool>
      <Tool label="Sweep the counter" on.click={press(:sweep, event)}>
        <Icon name={icons.brush}/>
      </Tool>
      <Tool
        label="Sound"
        aria-pressed={sound.is_on}
        on.click={if not clicks.is_rest_of_shift(event) { sound.toggle() }}
      >
        <Icon name={if sound.is_on { icons.volume_2 } else { icons.volume_x }}/>
      </Tool>
      <Tool label="How to play" on.click={if not clicks.is_rest_of_shift(event) { on.help() }}>
        <Icon name={icons.circle_question_mark}/>
      </Tool>
    </div>
    <Numbers is_disabled={@is_walking}/>
    <div class="books">
      <p class="takings">{words.takings(takings.best, session.report.customer.day())}</p>
      // A key that's held to choose a day mustn't open the calendar again.
      <button
        on.click={if not clicks.is_rest_of_shift(event) { session.open_calendar() }}
        on.keydown.enter={if event.repeat { event.prevent_default() }}
      >
        "Market days"
      </button>
    </div>
  </section>
}

view Numbers(is_disabled: Bool) {
  live day = session.report.customer.day()
  live noun = if @day is none { "Order" } else { "Customer" }

  <nav aria-label="{@noun}s">
    for k, customer in row_of(@day) key k {
      coins = best_for(takings.best, customer)
      <button
        class="plain"
        aria-label="{@noun} {k + 1}"
        aria-current={customer == session.report.customer}
        data-coins="{coins}"
        data-tip="{@noun} {k + 1}: {coins.with_noun("coin", "coins")}"
        disabled={is_disabled}
        on.click={press(:serve(customer), event)}
      >
        "{k + 1}"
      </button>
    }
  </nav>
}

view MainButton() {
  live step = session.report.next_step

  <button
    class="primary"
    disabled={@step is none}
    on.click={if not clicks.is_rest_of_shift(event) { session.go_on(event.time_stamp) }}
  >
    match @step {
      some(:serve(_)) if session.report.customer.closes_day() is not none => "Next day"
      some(:serve(_)) => "Next customer"
      some(:start_over) => "Try again"
      else => "Hand over the jar"
    }
  </button>
}

view Tool(label: Str, children: view(), ...button) {
  <button aria-label={label} data-tip={label} ...>children()</button>
}
