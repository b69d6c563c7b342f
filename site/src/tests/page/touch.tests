// Playing by finger.
import test_tabs { css, wait }
import ../helpers/input { lift, slide, touch }
import ../helpers/reading { is_near, turmeric_in_jar, weight_is_near }
import ../helpers/visit { open_stall }

with test_tabs

test "a finger moves a weight, fills the scoop, pours, and tips a pan into the jar" {
  set_time_limit(8m)
  tab = open_stall(has_touch: true)
  touch(tab, 88, 650)
  slide(tab, 340, 480)
  lift(tab)
  expect weight_is_near(tab, "400", 310, 550)

  touch(tab, 266, 780)
  lift(tab)
  touch(tab, 835, 380)
  wait(8s)
  lift(tab)
  wait(2s)
  touch(tab, 825, 590)
  slide(tab, 1100, 500)
  lift(tab)

  // The jar can't be handed over until the grains have landed.
  wait(5s)
  expect turmeric_in_jar(tab) == 460
}

test "a second finger neither takes the hand from the first, nor lets go for it" {
  set_time_limit(8m)
  tab = open_stall(has_touch: true)
  touch(tab, 88, 650)
  slide(tab, 590, 300)
  touch(tab, 266, 780, finger: 2)
  slide(tab, 825, 480, finger: 2)
  expect weight_is_near(tab, "400", 590, 335)
  lift(tab, finger: 2)
  expect weight_is_near(tab, "400", 590, 335)

  // Nor does one that's still down take over when the first is lifted.
  touch(tab, 250, 780, finger: 2)
  slide(tab, 340, 480)
  lift(tab)
  slide(tab, 266, 780, finger: 2)
  lift(tab, finger: 2)
  expect weight_is_near(tab, "400", 310, 550)
  expect tab.texts(css(".caption"))
    == ["Press a sack to fill the scoop, or hold on a heap to take from it."]
}

test "a press that's interrupted stops pouring, and the next touch is a new press" {
  set_time_limit(8m)
  tab = open_stall(has_touch: true)
  touch(tab, 266, 780)
  lift(tab)
  touch(tab, 1110, 380)
  wait(1s)
  if each(true, false) {
    tab.cancel_touch()
  } else {
    tab.lose_gpu(missing_for: 1s)
    wait(300ms)
    tab.finger_up()
  }

  wait(8s)
  expect tab.texts(css(".tag")) == ["Hold to pour"] and is_near(tab, css(".tag"), 1090, 346)

  touch(tab, 88, 650)
  slide(tab, 340, 480)
  lift(tab)
  expect weight_is_near(tab, "400", 310, 550)
  expect turmeric_in_jar(tab) is some(carats) and 50 < carats < 200
}
