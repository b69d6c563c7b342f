// A click may move things, and then the rest of a double click falls on something else.
import test_tabs { BrowserTab, becomes_true, css, wait }
import ./app { hold, open_stall }
import ./calendar { choose }
import ./market_days { go_on }
import ./order_card { lines }

with test_tabs

// Presses whatever is at this place in the window.
pub fn press_at(tab: BrowserTab, x: F64, y: F64, by_touch: Bool, time: Duration = 0ms) {
  if by_touch {
    tab.finger_down(css("html"), x, y)
  } else {
    tab.point_at(css("html"), x, y)
    tab.pointer_down()
  }

  wait(time)
  if by_touch { tab.finger_up() } else { tab.pointer_up() }
}

fn press_hint_twice(tab: BrowserTab, from_left: F64, by_touch: Bool = false) {
  box = tab.bounding_box(css("summary"))
  for _ in 0..2 {
    press_at(tab, box.x + from_left, box.y + box.height / 2, by_touch)
    wait(200ms)
  }
}

fn is_hint_open(tab: BrowserTab) -> Bool { tab.count(css("details[open]")) == 1 }

test "a double click on Hint drops no star, and a later press drops one" {
  set_time_limit(8m)
  (order, width, height, by_touch) = each((2, 1440, 900, false), (5, 800, 360, true))
  tab = open_stall(has_touch: by_touch)
  go_on(tab, "Order {order}")
  hold(tab, 428, 780, 100ms)
  tab.resize(width, height)
  press_hint_twice(tab, 22, by_touch: by_touch)
  wait(3s)
  expect is_hint_open(tab) and tab.is_disabled("Hand over the jar")

  stage = tab.bounding_box(css(".stage"))
  press_at(tab, stage.x + stage.width * 1110 / 1440, stage.y + stage.height * 0.42, by_touch)
  wait(2s)
  go_on(tab, "Hand over the jar")
  expect tab.texts(css(".order [data-spice=star_anise] b")) == ["20"]
}

test "a double click on Hint doesn't stop the stallkeeper" {
  set_time_limit(8m)
  tab = open_stall()
  go_on(tab, "Order 2")
  tab.resize(1440, 900)
  tab.click("Show me")
  wait(8s)
  press_hint_twice(tab, 22)
  expect is_hint_open(tab) and tab.has_text(css(".caption"), "The stallkeeper is showing you how.")
  expect becomes_true(80s, () => tab.is_visible("True to the last grain!"))
}

test "a double click on an open Hint swaps no spice" {
  set_time_limit(8m)
  tab = open_stall()
  choose(tab, "Day 18")
  go_on(tab, "Customer 5")
  tab.resize(1440, 900)
  before = lines(tab)
  tab.click("Hint")
  wait(1s)
  press_hint_twice(tab, 150)
  expect not is_hint_open(tab) and lines(tab) == before and before.has("100 peppercorns")
}
