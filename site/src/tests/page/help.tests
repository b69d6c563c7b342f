// Reading How to play.
import test_tabs { BrowserTab, becomes_true, css, wait }
import ../helpers/pouring { drop_a_grain_in_a_pan }
import ../helpers/reading { her_show, is_inside }
import ../helpers/visit { open_stall, resize_window }

with test_tabs

fn is_in_sight(tab: BrowserTab, target: Str) -> Bool {
  is_inside(tab.bounding_box(target), tab.bounding_box(css("dialog")))
}

fn is_at_title(tab: BrowserTab) -> Bool {
  is_in_sight(tab, css(".help > h2")) and is_in_sight(tab, css(".help > h2 + p"))
}

test "how to play opens at its title and the aim of the game, and does so again" {
  set_time_limit(8m)
  tab = open_stall()
  for (width, height) in [(800, 360), (375, 553), (1280, 600)] {
    tab.resize(width, height)
    tab.click("How to play")
    expect is_at_title(tab)
    tab.scroll_by(css(".help"), 0, 5000)
    expect is_in_sight(tab, "Back to the stall") and not is_at_title(tab)
    tab.click("Back to the stall")
    tab.press("?")
    expect is_at_title(tab)
    tab.press("escape")
  }
}

test "in any window, every dialog opens at its title" {
  set_time_limit(8m)
  tab = open_stall()
  drop_a_grain_in_a_pan(tab)
  for width in [320, 568, 800, 1440] {
    for height in [260, 360, 553, 900] {
      window = resize_window(tab, width, height)
      for way_in in ["How to play", "?", "Market days", "Start over"] {
        if way_in == "?" { tab.press(way_in) } else { tab.press_in(way_in, "enter") }
        wait(100ms)
        title = css("dialog > h2")
        expect is_in_sight(tab, title) and is_inside(tab.bounding_box(title), window)
        tab.press("escape")
      }
    }
  }
}

type Scrolling = finger | wheel | page_down | tab_key

test "the rest of how to play can be reached by finger, wheel or keys" {
  set_time_limit(8m)
  tab = open_stall(has_touch: true)
  tab.resize(800, 360)
  for scrolling in Scrolling.all {
    tab.press("?")
    expect not is_in_sight(tab, "Back to the stall")
    for _ in 0..if scrolling == :tab_key { 1 } else { 6 } {
      match scrolling {
        :finger => {
          tab.finger_down(css(".help"), 200, 300)
          for y in [250.0, 150.0, 20.0] { tab.finger_move(css(".help"), 200, y) }
          tab.finger_up()
        }
        :wheel => tab.scroll_by(css(".help"), 0, 250)
        :page_down => tab.press("pagedown")
        :tab_key => tab.press("tab")
      }
    }

    expect becomes_true(5s, () => is_in_sight(tab, "Back to the stall"))
    tab.press("escape")
  }
}

test "how to play tells of swapping" {
  set_time_limit(8m)
  tab = open_stall()
  tab.click("How to play")
  expect tab.has_text(css(".help"), "Press a spice on the card")
}

test "Enter leaves how to play open and Escape closes it, and the opening show goes on" {
  set_time_limit(8m)
  tab = open_stall()
  wait(5s)
  tab.click("How to play")
  tab.press("enter")
  wait(200ms)
  expect tab.count(css(".help")) == 1
  tab.press("escape")
  wait(200ms)
  expect tab.count(css(".help")) == 0 and tab.texts(css(".caption small")) == [her_show]
}
