// Playing by the keyboard.
import test_tabs { css, wait }
import ../helpers/input { hold, point, tap }
import ../helpers/pouring { scoop_into_jar }
import ../helpers/reading { is_asking, verdict }
import ../helpers/visit { at_order, go_on, open_stall }

with test_tabs

test "the stall can be worked from the keyboard" {
  set_time_limit(8m)
  tab = open_stall()
  tab.focus(css("canvas"))
  for (key, time) in [("down", 600ms), (" ", 1s), ("up", 700ms)] {
    tab.key_down(key)
    wait(time)
    tab.key_up(key)
  }

  wait(1s)
  expect tab.texts(css(".tag")) == ["Hold to pour"]

  tab.press("s")
  wait(1s)
  expect tab.has_text(css(".caption"), "The 400 goes in the left pan.")

  tab.press("?")
  expect tab.is_visible("Back to the stall")
  tab.click("Back to the stall")
  expect not tab.is_visible("Back to the stall")
}

test "holding N down hands over the jar, and leaves the verdict to be read" {
  set_time_limit(8m)
  tab = open_stall()
  scoop_into_jar(tab, 266)
  tab.key_down("n")
  wait(500ms)
  tab.key_repeat("n")
  wait(200ms)
  expect tab.texts(css(".order p")) == ["No sale."]
}

test "C sweeps the counter with no question, and leaves the jar alone" {
  set_time_limit(8m)
  tab = at_order(4)
  hold(tab, 752, 780, 100ms)
  tap(tab, 590, 600, 30, gap: 300ms)
  hold(tab, 1110, 380, 4s)
  point(tab, 570, 670)
  expect tab.texts(css(".tag")) == ["Hold to take"]

  tab.press("c")
  expect not is_asking(tab)
  wait(3s)
  for x in [540.0, 570.0, 600.0] {
    point(tab, x, 670)
    expect tab.count(css(".tag")) == 0
  }

  go_on(tab, "Hand over the jar")
  expect verdict(tab) == ["True to the last grain!", "You're paid 3 coins."]
}
