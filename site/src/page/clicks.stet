// When the first half of a double click opens or closes a dialog or the hint, the second falls on
// something that the player never aimed at.
import ./session { double_click_ms }

// The two halves of a double tap may be this many pixels apart.
const double_click_reach = 30.0

data Click { x: F64, y: F64, time: F64 }

var last_opening: Click? = none
var last_shift: Click? = none
var pressed_at = 0.0

// It's none if a key pressed the button.
fn click_of(event: PointerEvent) -> Click? {
  if event.click_count == 0 { return none }
  Click { x: event.client_x, y: event.client_y, time: event.time_stamp }
}

fn is_second_half(event: PointerEvent, earlier: Click?) -> Bool {
  first = earlier else return false
  apart = max((event.client_x - first.x).abs(), (event.client_y - first.y).abs())
  began_at = if event.click_count > 0 { @pressed_at } else { event.time_stamp }
  0 <= began_at - first.time < double_click_ms and apart < double_click_reach
}

// A click counts from when its press began, however long that was held.
pub fn note_press(event: PointerEvent) { @pressed_at = event.time_stamp }

// This click may open a dialog.
pub fn note_opening(event: PointerEvent) { @last_opening = click_of(event) }

// This one may close it, or move the card, and leave the stall or any button under the pointer.
pub fn note_shift(event: PointerEvent) { @last_shift = click_of(event) }

pub fn is_rest_of_opening(event: PointerEvent) -> Bool { is_second_half(event, @last_opening) }

pub fn is_rest_of_shift(event: PointerEvent) -> Bool { is_second_half(event, @last_shift) }
