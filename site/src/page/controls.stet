// The buttons, and the row of customers with what each has paid.
import icons { Icon }
import ../rules/best { best_for }
import ../rules/customers { row_of }
import ./gestures { Button }
import ./session
import ./sound
import ./takings
import ./words

pub view Controls(on.help) {
  live is_walking = session.report.is_walking()

  // Any of these may bring up a dialog.
  <div role="presentation" on.click={gestures.note(:opening, event)}>
    <section class="controls" aria-label="Controls">
      <MainButton/>
      <div class="tools">
        <Button disabled={@is_walking} on.press={session.send(:show_me)}>"Show me"</Button>
        <Tool label="Start over" disabled={@is_walking} on.press={session.send(:start_over)}>
          <Icon name={icons.rotate_ccw}/>
        </Tool>
        <Tool label="Sweep the counter" on.press={session.send(:sweep)}>
          <Icon name={icons.brush}/>
        </Tool>
        <Tool label="Sound" aria-pressed={sound.is_on} on.press={sound.toggle()}>
          <Icon name={if sound.is_on { icons.volume_2 } else { icons.volume_x }}/>
        </Tool>
        <Tool label="How to play" on.press={on.help()}>
          <Icon name={icons.circle_question_mark}/>
        </Tool>
      </div>
      <Numbers is_disabled={@is_walking}/>
      <div class="books">
        <p class="takings">{words.takings(takings.best, session.report.customer.day())}</p>
        // A key that's held to choose a day mustn't open the calendar again.
        <Button
          on.press={session.open_calendar()}
          on.keydown.enter={gestures.ignore_if_held(event)}
        >
          "Market days"
        </Button>
      </div>
    </section>
  </div>
}

view Numbers(is_disabled: Bool) {
  live day = session.report.customer.day()
  live noun = if @day is none { "Order" } else { "Customer" }

  <nav aria-label="{@noun}s">
    for k, customer in row_of(@day) key k {
      coins = best_for(takings.best, customer)
      <Button
        class="plain"
        aria-label="{@noun} {k + 1}"
        aria-current={customer == session.report.customer}
        data-coins="{coins}"
        data-tip="{@noun} {k + 1}: {coins.with_noun("coin", "coins")}"
        disabled={is_disabled}
        on.press={session.send(:serve(customer))}
      >
        "{k + 1}"
      </Button>
    }
  </nav>
}

view MainButton() {
  live step = session.report.next_step

  <Button class="primary" disabled={@step is none} on.press={session.go_on(value.time_stamp)}>
    match @step {
      some(:serve(_)) if session.report.customer.closes_day() is not none => "Next day"
      some(:serve(_)) => "Next customer"
      some(:start_over) => "Try again"
      else => "Hand over the jar"
    }
  </Button>
}

view Tool(label: Str, on.press, children: view(), ...Button) {
  <Button aria-label={label} data-tip={label} on.press={on.press()} ...>children()</Button>
}
