// Reading How to play.
import test_tabs { BrowserTab, css, wait }
import ./app { open_stall }
import ./phone { is_inside }

with test_tabs

fn is_in_sight(tab: BrowserTab, target: Str) -> Bool {
  is_inside(tab.bounding_box(target), tab.bounding_box(css(".help")))
}

fn is_at_title(tab: BrowserTab) -> Bool {
  is_in_sight(tab, css(".help > h2")) and is_in_sight(tab, css(".help > h2 + p"))
}

test "how to play opens at its title and the aim of the game, and does so again" {
  set_time_limit(8m)
  tab = open_stall()
  for (width, height) in [(800, 360), (375, 553), (1280, 600)] {
    tab.resize(width, height)
    tab.click("How to play")
    expect is_at_title(tab)
    tab.scroll_by(css(".help"), 0, 5000)
    expect is_in_sight(tab, "Back to the stall") and not is_at_title(tab)
    tab.click("Back to the stall")
    tab.press("?")
    expect is_at_title(tab)
    tab.press("escape")
  }
}
