// The buttons, and the row of orders with what each has earned.
import icons { Icon }
import ../rules/orders { order_count }
import ../rules/verdict { Verdict }
import ./question
import ./session
import ./sound
import ./takings

pub view Controls(on.help) {
  live is_walking = session.report.phase is :arriving | :leaving(_)

  <section class="controls" aria-label="Controls" on.click={question.note_click_on_controls(event)}>
    <MainButton/>
    <div class="tools">
      <button disabled={@is_walking} on.click={session.send(:show_me)}>"Show me"</button>
      <Tool label="Start over" disabled={@is_walking} on.click={session.send(:start_over)}>
        <Icon name={icons.rotate_ccw}/>
      </Tool>
      <Tool label="Sweep the counter" on.click={session.send(:sweep)}>
        <Icon name={icons.brush}/>
      </Tool>
      <Tool label="Sound" aria-pressed={sound.is_on} on.click={sound.toggle()}>
        <Icon name={if sound.is_on { icons.volume_2 } else { icons.volume_x }}/>
      </Tool>
      <Tool label="How to play" on.click={on.help()}>
        <Icon name={icons.circle_question_mark}/>
      </Tool>
    </div>
    <nav aria-label="Orders">
      for number in 0..order_count {
        coins = takings.by_order[number]
        <button
          class="plain"
          aria-label="Order {number + 1}"
          aria-current={number == session.report.number}
          data-coins="{coins}"
          data-tip="Order {number + 1}: {coins.with_noun("coin", "coins")}"
          disabled={@is_walking}
          on.click={session.send(:serve(number))}
        >
          "{number + 1}"
        </button>
      }
    </nav>
    <p class="takings">
      "Takings: {takings.by_order.sum()} of {order_count * Verdict.exact.coins} coins"
    </p>
  </section>
}

view MainButton() {
  live step = session.report.next_step

  <button class="primary" disabled={@step is none} on.click={session.go_on(event.time_stamp)}>
    match @step {
      some(:serve(_)) => "Next customer"
      some(:start_over) => "Try again"
      else => "Hand over the jar"
    }
  </button>
}

view Tool(label: Str, children: view(), ...button) {
  <button aria-label={label} data-tip={label} ...>children()</button>
}
