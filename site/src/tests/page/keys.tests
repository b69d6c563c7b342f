// Playing by the keyboard.
import test_tabs { css, wait }
import ../helpers/pouring { scoop_into_jar }
import ../helpers/visit { open_stall }

with test_tabs

test "the stall can be worked from the keyboard" {
  set_time_limit(8m)
  tab = open_stall()
  tab.focus(css("canvas"))
  for (key, time) in [("down", 600ms), (" ", 1s), ("up", 700ms)] {
    tab.key_down(key)
    wait(time)
    tab.key_up(key)
  }

  wait(1s)
  expect tab.texts(css(".tag")) == ["Hold to pour"]

  tab.press("s")
  wait(1s)
  expect tab.has_text(css(".caption"), "The 400 goes in the left pan.")

  tab.press("?")
  expect tab.is_visible("Back to the stall")
  tab.click("Back to the stall")
  expect not tab.is_visible("Back to the stall")
}

test "holding N down hands over the jar, and leaves the verdict to be read" {
  set_time_limit(8m)
  tab = open_stall()
  scoop_into_jar(tab, 266)
  tab.key_down("n")
  wait(500ms)
  tab.key_repeat("n")
  wait(200ms)
  expect tab.texts(css(".order p")) == ["No sale."]
}
