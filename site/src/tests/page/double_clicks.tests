// A click may move things, and then the rest of a double click falls on something else.
import random { Rng }
import test_tabs { BrowserTab, becomes_true, css, wait }
import ../helpers/input { click_twice, hold, hold_down, press_at }
import ../helpers/pouring { count_into_jar, scoop_into_jar }
import ../helpers/reading { lines }
import ../helpers/visit { at_order, choose, go_on, open_stall }

with test_tabs

fn is_hint_open(tab: BrowserTab) -> Bool { tab.count(css("details[open]")) == 1 }

test "a double click on Hint drops no star, and a later press drops one" {
  set_time_limit(8m)
  (order, width, height, by_touch) = each((2, 1440, 900, false), (5, 800, 360, true))
  tab = open_stall(has_touch: by_touch)
  go_on(tab, "Order {order}")
  hold(tab, 428, 780, 100ms)
  tab.resize(width, height)
  click_twice(tab, css("summary"), from_left: 22, by_touch: by_touch)
  wait(3s)
  expect is_hint_open(tab) and tab.is_disabled("Hand over the jar")

  stage = tab.bounding_box(css(".stage"))
  press_at(tab, stage.x + stage.width * 1110 / 1440, stage.y + stage.height * 0.42, by_touch)
  wait(2s)
  go_on(tab, "Hand over the jar")
  expect tab.texts(css(".order [data-spice=star_anise] b")) == ["20"]
}

test "a double click on Hint doesn't stop the stallkeeper" {
  set_time_limit(8m)
  tab = open_stall()
  go_on(tab, "Order 2")
  tab.resize(1440, 900)
  tab.click("Show me")
  wait(8s)
  click_twice(tab, css("summary"), from_left: 22)
  expect is_hint_open(tab) and tab.has_text(css(".caption"), "The stallkeeper is showing you how.")
  expect becomes_true(80s, () => tab.is_visible("True to the last grain!"))
}

test "a double click on an open Hint swaps no spice" {
  set_time_limit(8m)
  tab = open_stall()
  choose(tab, "Day 18")
  go_on(tab, "Customer 5")
  tab.resize(1440, 900)
  before = lines(tab)
  tab.click("Hint")
  wait(1s)
  click_twice(tab, css("summary"), from_left: 150)
  expect not is_hint_open(tab) and lines(tab) == before and before.has("100 peppercorns")
}

// Anywhere on the target. The second half may be early or late, long or short, and a little astray.
fn click_twice_roughly(tab: BrowserTab, target: Str, by_touch: Bool, edit rng: Rng) {
  box = tab.bounding_box(target)
  (x, y) = (box.x + box.width * (0.05 + rng.float() * 0.9), box.y + box.height / 2)
  stray = if by_touch { 24.0 } else { 4.0 }
  press_at(tab, x, y, by_touch)
  wait(100ms * rng.below(5))
  (across, down) = ((rng.float() - 0.5) * stray, (rng.float() - 0.5) * stray)
  press_at(tab, x + across, y + down, by_touch, time: 100ms * rng.below(3))
  wait(600ms)
}

// Any press on the stall or on a spice would take over from the stallkeeper, and the other buttons
// would bring a dialog, another customer or the sound.
fn is_undisturbed(tab: BrowserTab) -> Bool {
  tab.has_text(css(".caption"), "The stallkeeper is showing you how.")
    and tab.count(css("dialog, [aria-pressed=true], canvas:focus")) == 0
}

const windows: List<(Int, Int)> = [(1440, 900), (800, 360), (568, 320), (360, 640), (768, 1024)]

test "in any window, a double click anywhere on Hint opens or closes it once, and does no more" {
  set_time_limit(8m)
  (by_touch, is_market) = (each(false, true), each(false, true))
  tab = open_stall(has_touch: by_touch)
  if is_market { choose(tab, "Day 18") }
  go_on(tab, if is_market { "Customer 5" } else { "Order 10" })
  go_on(tab, "Show me")
  var rng = random.new(1)
  for (width, height) in windows {
    tab.resize(width, height)
    for is_open in [true, false, true, false, true, false] {
      click_twice_roughly(tab, css("summary"), by_touch, edit rng)
      expect is_hint_open(tab) == is_open and is_undisturbed(tab)
    }
  }
}

test "in any window, a double click opens or closes a dialog once, and does no more" {
  set_time_limit(8m)
  (by_touch, opener) = (each(false, true), each("How to play", "Market days"))
  tab = open_stall(has_touch: by_touch)
  go_on(tab, "Order 10")
  go_on(tab, "Show me")
  var rng = random.new(1)
  for (width, height) in windows {
    tab.resize(width, height)
    click_twice_roughly(tab, opener, by_touch, edit rng)
    expect tab.count(css("dialog")) == 1
    tab.focus("Back to the stall")
    click_twice_roughly(tab, "Back to the stall", by_touch, edit rng)
    expect is_undisturbed(tab) and not is_hint_open(tab)
  }
}

test "a press somewhere else, or a second after a click on Hint, works as usual" {
  set_time_limit(8m)
  is_later = each(false, true)
  tab = open_stall()
  go_on(tab, "Order 2")
  hold(tab, 428, 780, 100ms)
  tab.resize(1440, 900)
  box = tab.bounding_box(css("summary"))
  press_at(tab, box.x + 22, box.y + 8, false)
  if is_later { wait(1s) }
  press_at(tab, box.x + if is_later { 22 } else { -20 }, box.y + 8, false)
  wait(2s)
  go_on(tab, "Hand over the jar")
  expect tab.texts(css(".order [data-spice=star_anise] b")) == ["20"]
}

type Gesture = hold_n | hold_enter | double_click

test "one gesture takes the sale one step, and the next takes it another" {
  set_time_limit(8m)
  gesture = each(Gesture.all)
  tab = open_stall()
  scoop_into_jar(tab, 266)
  for next_step in ["Try again", "Hand over the jar"] {
    tab.focus(css(".controls .primary"))
    match gesture {
      :hold_n => hold_down(tab, "n")
      :hold_enter => hold_down(tab, "enter")
      :double_click => click_twice(tab, css(".controls .primary"))
    }

    wait(1s)
    expect tab.texts(css(".controls .primary")) == [next_step]
  }
}

test "a double click that moves nothing counts twice, on a spice or on Sound" {
  set_time_limit(8m)
  tab = at_order(2)
  tab.resize(1440, 900)
  click_twice(tab, "550 mustard seed")
  expect lines(tab) == ["550 peppercorns", "150 chili flakes"]

  click_twice(tab, "Sound")
  expect tab.attribute("Sound", "aria-pressed") == "false"
  tab.click("Sound")
  expect tab.attribute("Sound", "aria-pressed") == "true"
}

// A click outside How to play closes it, and leaves the second half to fall on the button.
test "every button on the stage ignores the rest of a double click that uncovers it" {
  set_time_limit(8m)
  tab = open_stall()
  count_into_jar(tab, 266, 1)
  tab.resize(1440, 900)
  before = tab.texts(css(".stage"))
  for box in tab.bounding_boxes(css(".stage :is(button, summary)")) {
    tab.press("?")
    (x, y) = (box.x + box.width / 2, box.y + box.height / 2)
    press_at(tab, x - 20, y, false)
    wait(100ms)
    press_at(tab, x, y, false)
    wait(500ms)
    expect tab.texts(css(".stage")) == before
    expect tab.count(css("dialog, details[open], [aria-pressed=true]")) == 0
  }
}
