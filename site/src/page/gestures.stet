// A double click or a held key can outlast the thing that it was aimed at, and its rest mustn't
// press whatever has come up in that place.

const double_click_ms = 500.0

// The two halves of a double tap may be this many pixels apart.
const double_click_reach = 30.0

// How a click may change what's under the pointer. An `opening` brings up a dialog. An `uncovering`
// closes one, or moves the card, and leaves the stall or any of its buttons there.
pub type Change = opening | uncovering

data Click { x: F64, y: F64, time: F64 }

var last_clicks = Map<Change, Click>()
var pressed_at = 0.0
var went_on_at: F64? = none

// Use this in place of a plain button. It ignores the rest of a double click whose first half made
// the change that it's guarded `against`, which in a dialog is the opening.
pub view Button(
  against: Change = :uncovering,
  on.press: PointerEvent,
  children: view(),
  ...button,
) {
  <button on.click={if not is_rest_of(against, event) { on.press(event) }} ...>
    children()
  </button>
}

// This click may make that change. If a key pressed the button, no second half is to come.
pub fn note(change: Change, click: PointerEvent) {
  if click.click_count > 0 {
    @last_clicks[change] = Click { x: click.client_x, y: click.client_y, time: click.time_stamp }
  } else {
    _ = @last_clicks.swap_remove(change)
  }
}

// A click counts from when its press began, however long that was held.
pub fn note_press(press: PointerEvent) { @pressed_at = press.time_stamp }

// Whether this is the second half of a double click whose first half made that change.
pub fn is_rest_of(change: Change, event: PointerEvent) -> Bool {
  first = @last_clicks.get(change) else return false
  apart = max((event.client_x - first.x).abs(), (event.client_y - first.y).abs())
  began_at = if event.click_count > 0 { @pressed_at } else { event.time_stamp }
  0 <= began_at - first.time < double_click_ms and apart < double_click_reach
}

// The sale's button changes its job without moving, and has a key too, so it goes by time alone.
pub fn note_going_on(now: F64) { @went_on_at = now }

pub fn is_rest_of_going_on(now: F64) -> Bool {
  @went_on_at is some(before) and now - before < double_click_ms
}

// A held key follows the focus, and would press whatever has just been given it.
pub fn ignore_if_held(key: KeyEvent) {
  if key.repeat { key.prevent_default() }
}
