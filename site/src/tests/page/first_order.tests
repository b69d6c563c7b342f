// The example in README.md, step by step.
import test_tabs { css, wait }
import ../helpers/input { drag, hold }
import ../helpers/reading { lines, verdict }
import ../helpers/visit { at_order, go_on, wait_for_button }

test "a newcomer fills the first order as README.md says" with test_tabs {
  set_time_limit(8m)
  tab = at_order(1)
  drag(tab, (88.0, 650.0), (340.0, 480.0))
  for sack_x in [104.0, 266.0, 428.0] {
    hold(tab, sack_x, 780, 100ms)
    hold(tab, 835, 420, 3s)
    while not tab.has_text(css(".caption"), "The pans agree.") { hold(tab, 835, 420, 100ms) }
    drag(tab, (825.0, 570.0), (1100.0, 500.0))
    wait_for_button(tab)
    wait(2s)
  }

  go_on(tab, "Hand over the jar")
  expect verdict(tab) == ["True to the last grain!", "You're paid 3 coins."]
  expect lines(tab) == ["400 peppercorns", "400 turmeric", "400 star anise"]
}
