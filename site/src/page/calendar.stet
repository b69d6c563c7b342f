// The year's market days, with what each has paid.
import browser
import icons { Icon }
import ../rules/best { first_on, is_perfect, takings_of, takings_of_year }
import ../rules/customers { Customer }
import ../rules/year { Day, day_count }
import ./gestures { Button }
import ./panel { Panel }
import ./session
import ./takings

// There's a week to a row.
table days_moved_by(key: Str) -> Int? {
  "ArrowLeft"  => -1
  "ArrowRight" => 1
  "ArrowUp"    => -7
  "ArrowDown"  => 7
  "PageUp"     => -28
  "PageDown"   => 28
  "Home"       => -day_count
  "End"        => day_count
  else         => none
}

fn choose(customer: Customer, event: PointerEvent) {
  if session.report.is_walking() { return }

  // The question may come up next.
  gestures.note(:opening, event)
  session.close_calendar()
  session.send(:serve(customer))
}

// Its buttons are only marked as disabled while a customer walks, so that they keep the focus.
pub view Calendar() {
  // Tab stops at this day alone.
  var focused: Day = takings.last_played
  live is_walking = session.report.is_walking()

  fn move_focus(key: KeyEvent) {
    days = days_moved_by(key.key) else return
    key.prevent_default()
    Window.focus("day-{(@focused + days).clamp(0, day_count - 1)}")
  }

  // A key that's held to open it mustn't choose a day.
  <Panel
    aria-labelledby="calendar"
    class="calendar"
    keeps_focus={true}
    on.close={session.close_calendar()}
    on.keydown={if event.key == "Enter" { gestures.ignore_if_held(event) }}
  >
    <h2 id="calendar">"Market days"</h2>
    <p>"The year's total: {takings_of_year(takings.best).with_commas()} coins"</p>
    <div class="days" role="group" aria-label="Days" on.keydown={move_focus(event)}>
      for day in 0..day_count {
        (coins, is_marked) = (takings_of(takings.best, day), is_perfect(takings.best, day))
        <Button
          against={:opening}
          id="day-{day}"
          class="plain"
          class.begun={coins > 0}
          class.perfect={is_marked}
          aria-label="Day {day + 1}"
          aria-description="{coins} coins{if is_marked { ", a perfect day" } else { "" }}"
          aria-current={day == takings.last_played}
          aria-disabled={@is_walking}
          autofocus={day == @focused}
          tabindex={if day == @focused { 0 } else { -1 }}
          on.focus={@focused = day}
          on.press={choose(first_on(takings.best, day), value)}
        >
          <b>"{day + 1}"</b>
          <small>"{coins}"</small>
          if is_marked { <Icon name={icons.star}/> }
        </Button>
      }
    </div>
    view buttons() {
      <Button against={:opening} aria-disabled={@is_walking} on.press={choose(:of_ten(0), value)}>
        "The ten orders"
      </Button>
    }
  </Panel>
}
