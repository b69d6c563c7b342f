// A dialog over the stall, which is left by its last button, by Escape or by a click outside it.
import widgets/dialog { Dialog }
import ./gestures

// Any other `buttons` go beside the way back. If it `keeps_focus`, the rest of the double click
// that opened it doesn't move the focus.
pub view Panel(keeps_focus: Bool = false, on.close, buttons: view(), children: view(), ...dialog) {
  // That second half never closes it. A click outside comes with no event to judge, so this is
  // judged as each press begins, and the way back goes by it too.
  var is_press_unmeant = false

  fn close() {
    if not @is_press_unmeant { on.close() }
  }

  <Dialog
    on.close={close()}
    on.pointerdown={@is_press_unmeant = gestures.is_rest_of(:opening, event)}
    on.mousedown={if keeps_focus and @is_press_unmeant { event.prevent_default() }}
    on.click={gestures.note(:uncovering, event)}
    on.keydown={@is_press_unmeant = false}
    ...
  >
    children()
    <footer>
      buttons()
      <button class="primary" on.click={close()}>"Back to the stall"</button>
    </footer>
  </Dialog>
}
