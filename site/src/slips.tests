// A slip of the hand mustn't throw the player's work away.
import test_tabs { BrowserTab, css, wait }
import ./app { drag, hold, open_stall, point, scoop_into_jar, turmeric_in_jar, weight_is_near }

with test_tabs

test "a stray R doesn't empty the jar" {
  set_time_limit(8m)
  tab = open_stall()
  scoop_into_jar(tab, 266)
  for key in ["r", "escape"] {
    tab.press(key)
    wait(300ms)
  }

  expect tab.is_enabled("Hand over the jar") and turmeric_in_jar(tab) == 402
}

// Waits for a frame, since that's when the stall hears of a press.
fn is_asking(tab: BrowserTab) -> Bool {
  wait(200ms)
  tab.is_visible("Empty the jar and the pans?")
}

// A control is a button's label, or a key.
fn use(tab: BrowserTab, control: Str) {
  if control == control.lower_ascii() { tab.press(control) } else { tab.click(control) }
}

// Pours most of it, and then taps until the pans agree.
fn weigh_400_of_turmeric(tab: BrowserTab) {
  drag(tab, (88.0, 650.0), (340.0, 480.0))
  hold(tab, 266, 780, 100ms)
  hold(tab, 835, 380, 3s)
  while not tab.has_text(css(".caption"), "The pans agree.") { hold(tab, 835, 380, 100ms) }
}

test "each way of emptying the jar asks first, and only a yes empties it" {
  set_time_limit(8m)
  tab = open_stall()
  weigh_400_of_turmeric(tab)
  drag(tab, (825.0, 570.0), (1100.0, 500.0))
  for control in ["Show me", "Start over", "s", "r", "Order 1", "Order 5"] {
    for refusal in ["Keep working", "escape"] {
      use(tab, control)
      expect is_asking(tab) and tab.is_focused("Keep working")
      use(tab, refusal)
      expect not is_asking(tab)
      expect tab.texts(css(".order small")) == ["Order 1 of 10"]
      expect tab.is_enabled("Hand over the jar") and weight_is_near(tab, "400", 310, 550)
    }
  }

  if each(true, false) {
    expect turmeric_in_jar(tab) == 400
  } else {
    tab.click("Order 5")
    expect is_asking(tab)
    tab.click("Empty them")
    wait(4s)
    expect tab.texts(css(".order small")) == ["Order 5 of 10"]
    expect not is_asking(tab) and tab.is_disabled("Hand over the jar")
  }
}
