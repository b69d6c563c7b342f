// The mouse, fingers and keys. A place is on the stage, in the window that open_stall makes, unless
// it's said to be in the window.
import test_tabs { BrowserTab, css, wait }

pub fn point(tab: BrowserTab, x: F64, y: F64) {
  tab.point_at(css("canvas"), x / 2, y / 2)
  wait(200ms)
}

pub fn hold(tab: BrowserTab, x: F64, y: F64, time: Duration) {
  point(tab, x, y)
  tab.pointer_down()
  wait(time)
  tab.pointer_up()
  wait(1s)
}

// With no gap, the taps all come in one frame, and the scoop catches up with them.
pub fn tap(tab: BrowserTab, x: F64, y: F64, times: Int, gap: Duration? = none) {
  point(tab, x, y)
  for _ in 0..times {
    tab.pointer_down()
    tab.pointer_up()
    if gap is some(time) { wait(time) }
  }
}

pub fn drag(tab: BrowserTab, from: (F64, F64), to: (F64, F64)) {
  point(tab, from.0, from.1)
  tab.pointer_down()
  point(tab, to.0, to.1)
  tab.pointer_up()
  wait(4s)
}

pub fn touch(tab: BrowserTab, x: F64, y: F64, finger: Int = 1) {
  tab.finger_down(css("canvas"), x / 2, y / 2, finger: finger)
  wait(200ms)
}

pub fn slide(tab: BrowserTab, x: F64, y: F64, finger: Int = 1) {
  tab.finger_move(css("canvas"), x / 2, y / 2, finger: finger)
  wait(500ms)
}

pub fn lift(tab: BrowserTab, finger: Int = 1) {
  tab.finger_up(finger: finger)
  wait(1s)
}

// Presses whatever is at this place in the window.
pub fn press_at(tab: BrowserTab, x: F64, y: F64, by_touch: Bool, time: Duration = 0ms) {
  front = css(if tab.count(css("dialog")) > 0 { "dialog" } else { "html" })
  corner = tab.bounding_box(front)
  if by_touch {
    tab.finger_down(front, x - corner.x, y - corner.y)
  } else {
    tab.point_at(front, x - corner.x, y - corner.y)
    tab.pointer_down()
  }

  wait(time)
  if by_touch { tab.finger_up() } else { tab.pointer_up() }
}

// Presses twice at this place in the window. There's a frame between the two, so the second falls
// on whatever the first has brought up.
pub fn click_twice_at(tab: BrowserTab, x: F64, y: F64, by_touch: Bool = false) {
  for _ in 0..2 {
    press_at(tab, x, y, by_touch)
    wait(200ms)
  }
}

// It aims at the target's middle, or this many pixels from its left edge.
pub fn click_twice(tab: BrowserTab, target: Str, from_left: F64? = none, by_touch: Bool = false) {
  box = tab.bounding_box(target)
  click_twice_at(
    tab,
    box.x + (from_left else box.width / 2),
    box.y + box.height / 2,
    by_touch: by_touch,
  )
}

// The key repeats ten times, over two seconds.
pub fn hold_down(tab: BrowserTab, key: Str) {
  tab.key_down(key)
  for _ in 0..10 {
    wait(200ms)
    tab.key_repeat(key)
  }

  tab.key_up(key)
}
