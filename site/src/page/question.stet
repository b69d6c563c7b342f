// The question that's asked before the player's work is thrown away.
import widgets/dialog { AlertDialog }
import ../world { Command }
import ./session { double_click_ms }

// The two halves of a double tap may be this many pixels apart.
const double_click_reach = 30.0

data Click { x: F64, y: F64, time: F64 }

var last_on_controls: Click? = none
var last_on_answer: Click? = none

// It's none if a key pressed the button.
fn click_of(event: PointerEvent) -> Click? {
  if event.click_count == 0 { return none }
  Click { x: event.client_x, y: event.client_y, time: event.time_stamp }
}

fn is_second_half(event: PointerEvent, earlier: Click?) -> Bool {
  first = earlier else return false
  apart = max((event.client_x - first.x).abs(), (event.client_y - first.y).abs())
  event.time_stamp - first.time < double_click_ms and apart < double_click_reach
}

// In a small window, an answer can come up under a double click on one of the controls.
pub fn note_click_on_controls(event: PointerEvent) { @last_on_controls = click_of(event) }

// The second half of a double click on an answer falls on the stall, since the question has gone.
pub fn is_rest_of_answer(press: PointerEvent) -> Bool { is_second_half(press, @last_on_answer) }

fn answer(command: Command, event: PointerEvent) {
  if is_second_half(event, @last_on_controls) { return }
  @last_on_answer = click_of(event)
  session.answer(command)
}

pub view Question() {
  // What's left of the gesture that opened it mustn't press a button, or take the focus from one.
  <AlertDialog
    aria-labelledby="question"
    class="question"
    on.close={session.answer(:keep_working)}
    on.keydown={if event.repeat { event.prevent_default() }}
    on.mousedown={event.prevent_default()}
  >
    <h2 id="question">"Empty the jar and the pans?"</h2>
    <footer>
      <button class="primary" autofocus on.click={answer(:keep_working, event)}>
        "Keep working"
      </button>
      <button on.click={answer(:empty_them, event)}>"Empty them"</button>
    </footer>
  </AlertDialog>
}
