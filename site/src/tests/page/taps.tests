// Each tap drops one grain where it was made.
import test_tabs { BrowserTab, css, wait }
import ../helpers/input { drag, hold, press_at, tap }
import ../helpers/pouring { pour_all_but }
import ../helpers/reading { lines, verdict }
import ../helpers/visit { ask_for, at_order, go_on, open_stall, wait_for_button }

// Taps on each of these places in the window in turn.
fn tap_20_times(tab: BrowserTab, places: [(F64, F64)], per_second: Int, by_touch: Bool) {
  for k in 0..20 {
    (x, y) = places[k % places.size]
    press_at(tab, x, y, by_touch, time: 50ms)
    wait(1s / per_second - 50ms)
  }
}

test "twenty quick taps on two spots fill an order for 400 of star anise" with test_tabs {
  set_time_limit(8m)
  per_second = each(8, 4)
  tab = open_stall(has_touch: true)
  ask_for(tab, :star_anise)
  tab.resize(360, 640)
  tab.set_frame_rate(30)
  press_at(tab, 107, 402, true)
  wait(1s / per_second)
  tap_20_times(tab, [(270, 310), (285, 310)], per_second, true)
  wait_for_button(tab)
  tab.tap("Hand over the jar")
  wait(200ms)
  expect verdict(tab) == ["True to the last grain!", "You're paid 3 coins."]
}

test "twenty quick taps from pan to pan leave ten stars in each, and three in the scoop"
    with test_tabs {
  set_time_limit(8m)
  per_second = each(4, 8)
  tab = open_stall()
  go_on(tab, "Order 4")
  hold(tab, 428, 780, 100ms)
  tap_20_times(tab, [(355 / 2.0, 250), (825 / 2.0, 250)], per_second, false)
  wait(4s)
  expect tab.has_text(css(".caption"), "The pans agree.")

  // One pan's ten, and the scoop's three.
  drag(tab, (825.0, 570.0), (1100.0, 500.0))
  hold(tab, 1110, 380, 2s)
  go_on(tab, "Hand over the jar")
  expect tab.texts(css(".order [data-spice=star_anise] b")) == ["260"]
}

test "thirty taps on the heap in the jar take thirty flakes out of it" with test_tabs {
  set_time_limit(8m)
  tab = at_order(4)
  pour_all_but(tab, 752, 0)
  tap(tab, 1104, 645, 30, gap: 300ms)
  go_on(tab, "Hand over the jar")
  expect verdict(tab) == ["True to the last grain!", "You're paid 3 coins."]
  expect lines(tab) == ["400 chili flakes"]
}
