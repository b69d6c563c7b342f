// A slip of the hand mustn't throw the player's work away.
import test_tabs { BoundingBox, BrowserTab, becomes_true, css, wait }
import ../helpers/input { click_twice, drag, hold, hold_down, lift, point, slide, touch }
import ../helpers/pouring { drop_a_grain_in_a_pan, scoop_into_jar }
import ../helpers/reading { is_asking, pans_are_empty, turmeric_in_jar, weight_is_near }
import ../helpers/visit { open_stall }

with test_tabs

test "a stray R doesn't empty the jar" {
  set_time_limit(8m)
  tab = open_stall()
  scoop_into_jar(tab, 266)
  for key in ["r", "escape"] {
    tab.press(key)
    wait(300ms)
  }

  expect tab.is_enabled("Hand over the jar") and turmeric_in_jar(tab) == 402
}

// A control is a button's label, or a key.
fn use(tab: BrowserTab, control: Str) {
  if control == control.lower_ascii() { tab.press(control) } else { tab.click(control) }
}

// Pours most of it, and then taps until the pans agree.
fn weigh_400_of_turmeric(tab: BrowserTab) {
  drag(tab, (88.0, 650.0), (340.0, 480.0))
  hold(tab, 266, 780, 100ms)
  hold(tab, 835, 380, 3s)
  while not tab.has_text(css(".caption"), "The pans agree.") { hold(tab, 835, 380, 100ms) }
}

test "each way of emptying the jar asks first, and only a yes empties it" {
  set_time_limit(8m)
  tab = open_stall()
  weigh_400_of_turmeric(tab)
  drag(tab, (825.0, 570.0), (1100.0, 500.0))

  // The last of a damp powder is still falling.
  expect becomes_true(1s, () => tab.is_enabled("Hand over the jar"))
  for control in ["Show me", "Start over", "s", "r", "Order 1", "Order 5"] {
    for refusal in ["Keep working", "escape"] {
      use(tab, control)
      expect is_asking(tab) and tab.is_focused("Keep working")
      use(tab, refusal)
      expect not is_asking(tab)
      expect tab.texts(css(".order small")) == ["Order 1 of 10"]
      expect tab.is_enabled("Hand over the jar") and weight_is_near(tab, "400", 310, 550)
    }
  }

  if each(true, false) {
    expect turmeric_in_jar(tab) == 400
  } else {
    tab.click("Order 5")
    expect is_asking(tab)
    tab.click("Empty them")
    wait(4s)
    expect tab.texts(css(".order small")) == ["Order 5 of 10"]
    expect not is_asking(tab) and tab.is_disabled("Hand over the jar")
  }
}

test "one grain is enough to ask about, and no held key, double click or shortcut answers" {
  set_time_limit(8m)
  tab = open_stall()
  drag(tab, (88.0, 650.0), (340.0, 480.0))
  tab.press("r")
  expect not is_asking(tab) and pans_are_empty(tab)

  drop_a_grain_in_a_pan(tab)
  expect weight_is_near(tab, "400", 88, 650)
  for key in [some("r"), some("enter"), some(" "), none] {
    tab.focus("Start over")
    if key is some(held) { hold_down(tab, held) } else { click_twice(tab, "Start over") }
    for shortcut in ["n", "s", "c"] { tab.press(shortcut) }
    expect is_asking(tab) and tab.is_focused("Keep working")

    // Nor does a key that's held to answer it open it again.
    hold_down(tab, "enter")
    expect not is_asking(tab)
    expect tab.texts(css(".caption"))
      == ["Hold over a pan to pour, and tap for one grain at a time."]
  }

  tab.press("r")
  expect is_asking(tab)
  for key in ["tab", "enter"] { tab.press(key) }
  expect not is_asking(tab) and pans_are_empty(tab)
}

test "a double click doesn't answer, in a window so small that Empty them comes up under it" {
  set_time_limit(8m)
  tab = open_stall()
  drop_a_grain_in_a_pan(tab)
  tab.resize(220, 280)
  button = tab.bounding_box("Start over")
  click_twice(tab, "Start over")
  expect is_asking(tab)
  (x, y) = (button.x + button.width / 2, button.y + button.height / 2)
  expect tab.bounding_box("Empty them").overlaps(BoundingBox { x, y, width: 1, height: 1 })
}

test "a double click on an answer doesn't press the stall behind it" {
  set_time_limit(8m)
  tab = open_stall()
  drop_a_grain_in_a_pan(tab)
  tab.click("Show me")
  expect is_asking(tab)
  click_twice(tab, "Empty them")
  expect tab.has_text(css(".caption"), "The stallkeeper is showing you how.")
}

test "a refused jar is emptied with no question" {
  set_time_limit(8m)
  tab = open_stall()
  for control in ["Try again", "r"] {
    scoop_into_jar(tab, 266)
    tab.click("Hand over the jar")
    wait(1s)
    expect tab.texts(css(".order p")) == ["No sale."]
    use(tab, control)
    expect not is_asking(tab) and tab.is_disabled("Hand over the jar")
  }
}

test "the question ends a finger's press for good, whenever the finger is lifted" {
  set_time_limit(8m)
  is_lifted_first = each(true, false)
  tab = open_stall(has_touch: true)
  touch(tab, 266, 780)
  lift(tab)
  touch(tab, 1110, 380)
  wait(1s)
  tab.press("r")
  expect is_asking(tab)
  wait(2s)
  if is_lifted_first { lift(tab) }
  tab.press("escape")
  if not is_lifted_first {
    slide(tab, 1100, 370)
    wait(2s)
    lift(tab)
  }

  touch(tab, 88, 650)
  slide(tab, 340, 480)
  lift(tab)
  expect weight_is_near(tab, "400", 310, 550)
  expect turmeric_in_jar(tab) is some(carats) and 50 < carats < 200
}

test "a Space that was pouring doesn't answer the question, and afterward the keys work as before" {
  set_time_limit(8m)
  tab = open_stall()
  hold(tab, 266, 780, 100ms)
  point(tab, 1110, 380)
  tab.key_down(" ")
  wait(1200ms)
  tab.key_down("left")
  tab.press("r")
  expect is_asking(tab)
  tab.key_repeat(" ")
  wait(2s)
  for key in [" ", "left"] { tab.key_up(key) }
  expect is_asking(tab)

  was_at = tab.bounding_box(css(".tag")).x
  tab.press("escape")
  wait(1s)
  expect tab.bounding_box(css(".tag")).x == was_at
  hold_down(tab, "left")
  expect tab.bounding_box(css(".tag")).x < was_at - 100

  tab.press("n")
  wait(300ms)
  expect tab.texts(css(".order [data-spice=turmeric] b"))[0].to_int() is some(carats)
    and 50 < carats < 200
}

test "the question fits an upright phone, and a finger can give either answer" {
  set_time_limit(8m)
  tab = open_stall(has_touch: true)
  drop_a_grain_in_a_pan(tab)
  tab.resize(320, 568)
  for answer in ["Keep working", "Empty them"] {
    tab.tap("Start over")
    expect is_asking(tab) and not tab.overflows_horizontally(css("dialog"))
    for box in tab.bounding_boxes(css("dialog, dialog button")) {
      expect box.x >= 0 and box.x + box.width <= 320 and box.y >= 0 and box.y + box.height <= 568
    }

    tab.tap(answer)
    expect not is_asking(tab) and pans_are_empty(tab) == (answer == "Empty them")
  }
}
