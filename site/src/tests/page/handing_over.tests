// The jar is handed over only once its spice has landed.
import test_tabs { BrowserTab, css, wait }
import ../../motion/sacks { Sack }
import ../../rules/spices { Spice }
import ../helpers/input { hold, point, tap }
import ../helpers/pouring { count_into_jar }
import ../helpers/reading { verdict }
import ../helpers/visit { ask_for, at_order, open_stall, wait_for_button }

// Taps 60 of a scoopful onto the counter, pours the rest into the right pan, and lets go of that at
// the jar.
fn tip_400(tab: BrowserTab, spice: Spice) {
  hold(tab, F64(Sack.pure(spice).mouth().x), 780, 100ms)
  tap(tab, 590, 640, 60 / spice.carats)
  wait(1s)
  hold(tab, 835, 460, 3s)
  point(tab, 825, 600)
  tab.pointer_down()
  point(tab, 1100, 500)
  tab.pointer_up()
}

test "a jar that's handed over as soon as the button lights has all that was tipped"
    with test_tabs {
  set_time_limit(8m)
  spice = each(Spice.all)
  tab = open_stall()
  ask_for(tab, spice)
  for by_key in [false, true] {
    tip_400(tab, spice)
    wait_for_button(tab)
    if by_key { tab.press("n") } else { tab.click("Hand over the jar") }
    wait(200ms)
    expect verdict(tab) == ["True to the last grain!", "You're paid 3 coins."]
    tab.click("Start over")
    wait(200ms)
  }
}

test "an N that's pressed while grains are falling makes no sale, then or later" with test_tabs {
  set_time_limit(8m)
  tab = open_stall()
  ask_for(tab, :peppercorn)
  tip_400(tab, :peppercorn)
  while tab.is_disabled("Hand over the jar") {
    tab.press("n")
    wait(100ms)
  }

  wait(2s)
  expect tab.count(css(".order p")) == 0

  // The button is still lit as this N is pressed, since there's been no frame since the tap.
  hold(tab, 104, 780, 100ms)
  tap(tab, 1110, 400, 1)
  tab.press("n")
  wait(200ms)
  expect tab.is_disabled("Hand over the jar") and tab.count(css(".order p")) == 0

  wait_for_button(tab)
  tab.press("n")
  wait(200ms)
  expect tab.texts(css(".order li")) == ["405 peppercorns 5 over"]
}

test "a pour just right of the jar dims the button, and one further off doesn't" with test_tabs {
  set_time_limit(8m)
  tab = at_order(4)
  count_into_jar(tab, 752, 1)
  for (x, is_dimmed) in [(1230.0, true), (1350.0, false)] {
    point(tab, x, 560)
    tab.pointer_down()
    for _ in 0..5 {
      wait(200ms)
      expect tab.is_disabled("Hand over the jar") == is_dimmed
    }

    tab.pointer_up()
    wait(2s)
    expect tab.is_enabled("Hand over the jar")
  }
}
