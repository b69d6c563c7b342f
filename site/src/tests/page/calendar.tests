// Opening the calendar, and choosing from it.
import test_tabs { BoundingBox, BrowserTab, css, wait }
import ../../rules/year { order_on }
import ../helpers/input { click_twice, click_twice_at, hold_down, lift, slide, touch }
import ../helpers/pouring { drop_a_grain_in_a_pan }
import ../helpers/reading {
  her_show, is_asking, is_open_at, pans_are_empty, standing, turmeric_in_jar,
}
import ../helpers/visit { choose, open_stall }

with test_tabs

fn is_open(tab: BrowserTab) -> Bool { tab.count(css(".calendar")) == 1 }

test "the calendar leaves the opening show alone, until a day is chosen" {
  set_time_limit(8m)
  tab = open_stall()
  wait(20s)
  tab.click("Market days")
  expect is_open_at(tab, "Day 1") and tab.count(css(".days button")) == 365
  for key in ["s", "r", "n", "c", "escape"] {
    tab.press(key)
    wait(200ms)
  }

  expect not is_open(tab) and tab.is_enabled("Hand over the jar")
  expect tab.has_text(css(".caption"), "Pour turmeric")
  expect tab.texts(css(".caption small")) == [her_show]

  choose(tab, "Day 12")
  wait(10s)
  expect standing(tab) == ["Day 12, customer 1 of 5", "Day 12: 0 of 15 coins"]
  expect tab.is_disabled("Hand over the jar") and pans_are_empty(tab)
  expect tab.texts(css(".stamp")) == order_on(11, 0).provided.map(brass => "{brass.carats}")
  expect tab.texts(css("nav button")) == ["1", "2", "3", "4", "5"]
}

test "a day and the ten orders ask first, and a day that's declined hasn't been played" {
  set_time_limit(8m)
  tab = open_stall()
  for (choice, heading) in [
    ("Day 13", "Day 13, customer 1 of 5"),
    ("The ten orders", "Order 1 of 10"),
  ] {
    choose(tab, "Day 12")
    drop_a_grain_in_a_pan(tab)
    choose(tab, choice)
    expect is_asking(tab) and not is_open(tab)
    tab.click("Keep working")
    wait(4s)
    expect standing(tab)[0] == "Day 12, customer 1 of 5" and not pans_are_empty(tab)

    tab.reload()
    wait(1s)
    tab.click("Market days")
    expect is_open_at(tab, "Day 12")
    tab.click("Day 12")
    wait(4s)
    drop_a_grain_in_a_pan(tab)
    choose(tab, choice)
    tab.click("Empty them")
    wait(4s)
    expect standing(tab)[0] == heading and pans_are_empty(tab)
  }
}

test "nothing can be chosen while a customer walks, and the focus waits where it was" {
  set_time_limit(8m)
  tab = open_stall()
  tab.click("Order 4")
  wait(200ms)
  tab.click("Market days")
  expect tab.is_disabled("Day 1") and tab.is_disabled("The ten orders")
  tab.press("enter")
  wait(4s)
  expect is_open_at(tab, "Day 1") and standing(tab)[0] == "Order 4 of 10"
  expect tab.is_enabled("Day 1") and tab.is_enabled("The ten orders")
}

test "the keys reach every day, and a held key neither chooses one nor opens the calendar again" {
  set_time_limit(8m)
  tab = open_stall()
  tab.focus("Market days")
  hold_down(tab, "enter")
  for (key, day) in [
    ("left", 1), ("right", 2), ("down", 9), ("pagedown", 37), ("up", 30), ("end", 365),
    ("right", 365), ("pageup", 337), ("home", 1), ("end", 365), ("left", 364),
  ] {
    tab.press(key)
    expect is_open_at(tab, "Day {day}")
  }

  tab.press("tab")
  expect tab.is_focused("The ten orders")
  tab.press("shift+tab")
  hold_down(tab, "enter")
  wait(2s)
  expect not is_open(tab) and standing(tab)[0] == "Day 364, customer 1 of 5"
}

test "the calendar fits a phone, and a finger can choose any day" {
  set_time_limit(8m)
  (width, height) = each((320, 568), (640, 360))
  tab = open_stall(has_touch: true)
  tab.resize(width, height)
  for day in ["Day 365", "Day 7"] {
    tab.tap("Market days")
    expect not tab.overflows_horizontally(css(".days"))
    for box in tab.bounding_boxes(css(".calendar, .calendar > *, .calendar footer button")) {
      expect box.x >= 0 and box.x + box.width <= F64(width)
      expect box.y >= 0 and box.y + box.height <= F64(height)
    }

    expect tab.bounding_box(day).width >= 32
    tab.tap(day)
    wait(4s)
    expect standing(tab)[0] == "{day}, customer 1 of 5"
  }
}

test "opening the calendar ends a finger's press for good" {
  set_time_limit(8m)
  tab = open_stall(has_touch: true)
  touch(tab, 266, 780)
  lift(tab)
  touch(tab, 1110, 380)
  wait(1s)
  tab.click("Market days")
  tab.finger_move(css(".calendar"), 300, 100)
  wait(2s)
  tab.press("escape")
  slide(tab, 1110, 380)
  wait(2s)
  lift(tab)
  expect turmeric_in_jar(tab) is some(carats) and 50 < carats < 200
}

test "a double click doesn't go on through the calendar, on its way in or out" {
  set_time_limit(8m)
  (width, height) = each((720, 450), (360, 640))
  tab = open_stall()
  tab.resize(width, height)
  for way_out in ["Back to the stall", "outside", "escape"] {
    click_twice(tab, "Market days")
    wait(1s)
    expect is_open_at(tab, "Day 1")
    if way_out == "outside" {
      calendar = tab.bounding_box(css(".calendar"))
      click_twice_at(tab, calendar.x - 4, calendar.y + 100)
    } else if way_out == "escape" {
      tab.press(way_out)
    } else {
      click_twice(tab, way_out)
    }

    wait(1s)
    expect not is_open(tab) and tab.texts(css(".caption small")) == [her_show]
  }
}

test "a double click on a day doesn't answer the question that comes up under it" {
  set_time_limit(8m)
  tab = open_stall()
  drop_a_grain_in_a_pan(tab)
  choose(tab, "Day 1")
  answer = tab.bounding_box("Empty them")
  tab.press("escape")
  tab.click("Market days")
  middles = tab.bounding_boxes(css(".days button")).map(box => BoundingBox {
    x: box.x + box.width / 2,
    y: box.y + box.height / 2,
    width: 1,
    height: 1,
  })

  day = try middles.find_where(middle => middle.overlaps(answer))
  wait(1s)
  click_twice(tab, "Day {day + 1}")
  expect is_asking(tab)
}
