// The question that's asked before the player's work is thrown away.
import widgets/dialog { AlertDialog }
import ../world { Command }
import ./gestures { Button }
import ./session

fn answer(command: Command, event: PointerEvent) {
  gestures.note(:uncovering, event)
  session.answer(command)
}

pub view Question() {
  // What's left of the gesture that opened it mustn't press a button, or take the focus from one.
  <AlertDialog
    aria-labelledby="question"
    class="question"
    on.close={session.answer(:keep_working)}
    on.keydown={gestures.ignore_if_held(event)}
    on.mousedown={event.prevent_default()}
  >
    <h2 id="question">"Empty the jar and the pans?"</h2>
    <footer>
      <Button against={:opening} class="primary" autofocus on.press={answer(:keep_working, value)}>
        "Keep working"
      </Button>
      <Button against={:opening} on.press={answer(:empty_them, value)}>"Empty them"</Button>
    </footer>
  </AlertDialog>
}
