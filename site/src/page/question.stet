// The question that's asked before the player's work is thrown away.
import widgets/dialog { AlertDialog }
import ../world { Command }
import ./clicks
import ./session

// In a small window, an answer can come up under the double click that opened the question.
fn answer(command: Command, event: PointerEvent) {
  if clicks.is_rest_of_opening(event) { return }
  clicks.note_shift(event)
  session.answer(command)
}

pub view Question() {
  // What's left of the gesture that opened it mustn't press a button, or take the focus from one.
  <AlertDialog
    aria-labelledby="question"
    class="question"
    on.close={session.answer(:keep_working)}
    on.keydown={if event.repeat { event.prevent_default() }}
    on.mousedown={event.prevent_default()}
  >
    <h2 id="question">"Empty the jar and the pans?"</h2>
    <footer>
      <button class="primary" autofocus on.click={answer(:keep_working, event)}>
        "Keep working"
      </button>
      <button on.click={answer(:empty_them, event)}>"Empty them"</button>
    </footer>
  </AlertDialog>
}
