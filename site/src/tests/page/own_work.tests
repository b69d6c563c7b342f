// What the page says of the stallkeeper's work, and who is paid for it.
import test_tabs { becomes_true, css, wait }
import ../helpers/input { drag, hold, point, tap }
import ../helpers/pouring { count_into_jar }
import ../helpers/reading { warning, weight_is_near }
import ../helpers/visit { open_stall }

with test_tabs

test "the stallkeeper shows how to halve a heap, and keeps the coins" {
  set_time_limit(8m)
  tab = open_stall()
  tab.click("Order 4")
  wait(4s)
  expect tab.texts(css(".stamp")) == ["800"]

  tab.click("Sound")
  expect tab.attribute("Sound", "aria-pressed") == "true"
  tab.click("Show me")
  expect becomes_true(40s, () => tab.has_text(css(".caption"), "Share the right heap"))
  expect becomes_true(40s, () => tab.is_visible("True to the last grain!"))
  expect tab.texts(css(".order li, .order p"))
    == ["400 chili flakes", "The stallkeeper takes the coins."]
  expect tab.is_visible("Takings: 0 of 30 coins")
}

test "whoever takes over her work is warned, until they start over" {
  set_time_limit(8m)
  tab = open_stall()
  tab.click("Show me")
  expect becomes_true(40s, () => tab.has_text(css(".caption"), "Pour turmeric"))
  tap(tab, 266, 780, 1)
  wait(100ms)
  expect tab.texts(css(".caption small")) == [warning]

  wait(1s)
  hold(tab, 835, 380, 1s)
  expect tab.texts(css(".caption small")) == [warning] and tab.is_enabled("Hand over the jar")

  tab.click("Start over")
  wait(200ms)
  expect tab.count(css("dialog, .caption small")) == 0 and tab.is_disabled("Hand over the jar")
}

test "a player who only tips in her weighing is told that she takes the coins" {
  set_time_limit(8m)
  tab = open_stall()
  tab.click("Order 4")
  wait(4s)
  tab.click("Show me")
  point(tab, 600, 100)
  expect becomes_true(80s, () => tab.has_text(css(".caption"), "Tip the right pan into the jar."))
  tab.pointer_down()
  tab.pointer_up()
  drag(tab, (825.0, 570.0), (1100.0, 500.0))
  wait(2s)
  tab.click("Hand over the jar")
  wait(300ms)
  expect tab.texts(css(".order h2, .order p, .takings"))
    == ["True to the last grain!", "The stallkeeper takes the coins.", "Takings: 0 of 30 coins"]
}

test "a newcomer who steps in on the opening show is neither asked nor warned" {
  set_time_limit(8m)
  tab = open_stall()
  wait(20s)
  expect tab.has_text(css(".caption"), "Pour turmeric") and tab.is_enabled("Hand over the jar")
  hold(tab, 428, 780, 100ms)
  expect tab.texts(css(".caption, .order small, dialog"))
    == ["Drag a brass weight into a pan.", "Order 1 of 10"]
  expect tab.is_disabled("Hand over the jar") and weight_is_near(tab, "400", 88, 650)
}

test "a player who was shown one order is paid for the next" {
  set_time_limit(8m)
  tab = open_stall()
  tab.click("Order 4")
  wait(4s)
  tab.click("Show me")
  expect becomes_true(80s, () => tab.is_visible("The stallkeeper takes the coins."))
  tab.click("Next customer")
  wait(4s)

  for (sack_x, grains) in [(266.0, 200), (428.0, 10), (914.0, 20)] {
    count_into_jar(tab, sack_x, grains)
  }

  expect tab.count(css(".caption small")) == 0
  tab.click("Hand over the jar")
  wait(300ms)
  expect tab.texts(css(".order p, .takings")) == ["You're paid 3 coins.", "Takings: 3 of 30 coins"]
}
