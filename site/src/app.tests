import test_tabs { BoundingBox, BrowserTab, becomes_true, css, open_tab, wait }
import ./tests/helpers/colors { color_at, look }
import ./tests/helpers/input { drag, hold, lift, point, slide, touch }
import ./tests/helpers/pouring { count_into_jar, fill_with_chili, scoop_into_jar }
import ./tests/helpers/reading { is_near, turmeric_in_jar, warning, weight_is_near }
import ./tests/helpers/visit { open_stall }

with test_tabs

// Compiling the shaders in software is slow, so each test looks at many things.
test "the stall opens with its scales, weights, jar, scoop and sacks in place" {
  set_time_limit(8m)
  tab = open_stall()
  look(tab)
  (sky, lantern) = (color_at(tab, 355, 140), color_at(tab, 120, 215))
  expect sky.blue > sky.red + 30 and lantern.red > 230 and lantern.green > 180
  expect color_at(tab, 110, 474).is_tile()

  for (x, y) in [(490.0, 177.0), (355.0, 556.0), (825.0, 556.0), (570.0, 660.0), (170.0, 625.0)] {
    expect color_at(tab, x, y).is_brass()
  }

  expect color_at(tab, 1104, 500).red > color_at(tab, 1010, 500).red + 20
  expect not color_at(tab, 820, 645).is_tile()

  // The first customer has a red scarf and a blue robe.
  (scarf, robe) = (color_at(tab, 1310, 550), color_at(tab, 1245, 610))
  expect scarf.red > 2 * scarf.green and robe.blue > robe.red + 50

  expect color_at(tab, 104, 780).is_peppercorn() and color_at(tab, 266, 724).is_turmeric()
  expect color_at(tab, 428, 770).is_star_anise() and color_at(tab, 590, 780).is_mustard()
  expect color_at(tab, 752, 770).is_chili() and color_at(tab, 914, 775).is_cardamom()
}

test "a player weighs out turmeric and tips it into the jar" {
  set_time_limit(8m)
  tab = open_stall()
  drag(tab, (88.0, 650.0), (340.0, 480.0))
  expect tab.texts(css(".caption"))
    == ["Press a sack to fill the scoop, or hold on a heap to take from it."]
  expect tab.bounding_box(css(".stamp", text: "400")).x > 140

  // The left pan has sunk, the needle has swung right, and the scoop is full.
  hold(tab, 266, 780, 100ms)
  point(tab, 835, 380)
  expect tab.texts(css(".tag")) == ["Hold to pour"]
  look(tab)
  expect color_at(tab, 385, 589).is_brass() and color_at(tab, 825, 556).is_tile()
  expect color_at(tab, 646, 548).green < 85 and color_at(tab, 575, 585).red > 190
  expect color_at(tab, 925, 390).is_turmeric()

  // Turmeric is falling, and then stands in a heap, which weighs more than the brass.
  tab.pointer_down()
  wait(1s)
  look(tab)
  expect (any x in 0..12 { color_at(tab, 818 + F64(x) * 2, 420).red > 190 })
  wait(7s)
  tab.pointer_up()
  wait(2s)
  look(tab)
  expect color_at(tab, 825, 520).is_turmeric() and color_at(tab, 825, 577).is_brass()

  drag(tab, (825.0, 590.0), (1100.0, 500.0))
  look(tab)
  expect color_at(tab, 1090, 645).red > 190 and not color_at(tab, 825, 500).is_turmeric()

  // The last of a damp powder takes a while to leave the pan.
  wait(3s)
  expect tab.texts(css(".caption")) == ["Weigh the next heap, or hand over the jar."]
}

test "the jewel lights when the pans agree, and a mixture shows its stripes" {
  set_time_limit(8m)
  tab = open_stall()
  hold(tab, 1076, 780, 100ms)
  hold(tab, 365, 420, 4s)
  hold(tab, 266, 780, 100ms)
  point(tab, 835, 300)
  look(tab)
  expect color_at(tab, 590, 630).green < 110

  bore = List.filled_by(14, k => color_at(tab, 350, 580 - F64(k) * 4))
  expect bore.any(color => color.is_chili()) and bore.any(color => color.is_mustard())

  hold(tab, 835, 300, 10s)
  wait(6s)
  look(tab)
  expect tab.has_text(css(".caption"), "The pans agree.")
  lit = color_at(tab, 590, 630)
  expect lit.green > 200 and lit.green > lit.red + 30

  // One more speck puts it out, and the page no longer says that they agree.
  hold(tab, 266, 780, 100ms)
  hold(tab, 835, 300, 100ms)
  look(tab)
  expect color_at(tab, 590, 630).green < 110
    and not tab.has_text(css(".caption"), "The pans agree.")

  // Powder that's poured on the counter tints the air beside it.
  clear_air = color_at(tab, 962, 632)
  hold(tab, 266, 780, 100ms)
  point(tab, 1008, 200)
  tab.pointer_down()
  wait(2s)
  look(tab)
  expect clear_air.red + 15 < color_at(tab, 962, 632).red < 190
  expect color_at(tab, 992, 664).is_turmeric()

  // Two scoopfuls have lowered the mound in the sack.
  expect color_at(tab, 266, 724).red < 150 and color_at(tab, 266, 770).is_turmeric()
}

test "a wrong jar is refused, and a fair one is corked and paid for" {
  set_time_limit(8m)
  tab = open_stall()
  expect tab.texts(css(".order li")) == ["400 peppercorns", "400 turmeric", "400 star anise"]
  expect tab.is_disabled("Hand over the jar")

  scoop_into_jar(tab, 104)
  scoop_into_jar(tab, 914)
  tab.click("Hand over the jar")
  wait(1s)
  expect tab.texts(css(".order h2, .order p")) == ["That isn't what I asked for.", "No sale."]
  expect tab.texts(css(".order li.wrong"))
    == ["0 turmeric 400 short", "0 star anise 400 short", "410 cardamom pods unasked"]

  tab.click("Try again")
  for sack_x in [104.0, 266.0, 428.0] { scoop_into_jar(tab, sack_x) }
  tab.click("Hand over the jar")
  wait(2s)
  expect tab.texts(css(".order li"))
    == ["405 peppercorns 5 over", "402 turmeric 2 over", "420 star anise 20 over"]
  expect tab.texts(css(".order h2, .order p")) == ["That's fair measure.", "You're paid 2 coins."]
  expect tab.is_visible("Takings: 2 of 30 coins")
  look(tab)
  cork = color_at(tab, 1104, 418)
  expect cork.red > cork.blue + 60
  expect color_at(tab, 1004, 648).red > 150 and color_at(tab, 930, 660).red < 150

  // The second customer wears orange, and brings an empty jar.
  tab.click("Next customer")
  wait(4s)
  expect tab.texts(css(".order small, .order li"))
    == ["Order 2 of 10", "550 mustard seed", "150 chili flakes"]
  look(tab)
  (robe, jar) = (color_at(tab, 1245, 610), color_at(tab, 1104, 645))
  expect robe.red > robe.blue + 100 and jar.green > jar.red

  tab.reload()
  wait(1s)
  expect tab.is_visible("Takings: 2 of 30 coins")
  expect tab.attribute("Order 1", "data-coins") == "2"
}

test "an order's best sale is remembered, whether a better or a worse one follows it" {
  set_time_limit(8m)
  tab = open_stall()
  tab.click("Order 4")
  wait(4s)
  for (flakes_left_out, words, best) in [
    (21, "You're paid 2 coins.", 2),
    (30, "You're paid 3 coins.", 3),
    (21, "You're paid 2 coins.", 3),
    (0, "No sale.", 3),
  ] {
    fill_with_chili(tab, flakes_left_out)
    tab.click("Hand over the jar")
    wait(300ms)
    expect tab.texts(css(".order p")) == [words]
    expect tab.texts(css(".takings")) == ["Takings: {best} of 30 coins"]
    tab.click("Start over")
    wait(300ms)
  }

  tab.reload()
  wait(1s)
  expect List.filled_by(10, k => tab.attribute("Order {k + 1}", "data-coins") else "none")
    == ["0", "0", "0", "3", "0", "0", "0", "0", "0", "0"]
}

test "a sale is added to the takings of an earlier visit, under its own order" {
  set_time_limit(8m)
  tab = open_stall()
  tab.store(:local, "takings", "[3,0,2]")
  tab.click("Order 4")
  wait(4s)
  fill_with_chili(tab, 21)
  tab.click("Hand over the jar")
  tab.click("Order 5")
  wait(4s)
  expect tab.texts(css(".order small, .takings")) == ["Order 5 of 10", "Takings: 7 of 30 coins"]
  expect tab.stored(:local, "takings") == "[3,0,2,2]"
}

test "the stallkeeper shows how to halve a heap, and keeps the coins" {
  set_time_limit(8m)
  tab = open_stall()
  tab.click("Order 4")
  wait(4s)
  expect tab.texts(css(".stamp")) == ["800"]

  tab.click("Sound")
  expect tab.attribute("Sound", "aria-pressed") == "true"
  tab.click("Show me")
  expect becomes_true(40s, () => tab.has_text(css(".caption"), "Share the right heap"))
  expect becomes_true(40s, () => tab.is_visible("True to the last grain!"))
  expect tab.texts(css(".order li, .order p"))
    == ["400 chili flakes", "The stallkeeper takes the coins."]
  expect tab.is_visible("Takings: 0 of 30 coins")
}

test "whoever takes over her work is warned, until they start over" {
  set_time_limit(8m)
  tab = open_stall()
  tab.click("Show me")
  expect becomes_true(40s, () => tab.has_text(css(".caption"), "Pour turmeric"))
  point(tab, 266, 780)
  tab.pointer_down()
  tab.pointer_up()
  wait(100ms)
  expect tab.texts(css(".caption small")) == [warning]

  wait(1s)
  hold(tab, 835, 380, 1s)
  expect tab.texts(css(".caption small")) == [warning] and tab.is_enabled("Hand over the jar")

  tab.click("Start over")
  wait(200ms)
  expect tab.count(css("dialog, .caption small")) == 0 and tab.is_disabled("Hand over the jar")
}

test "a player who only tips in her weighing is told that she takes the coins" {
  set_time_limit(8m)
  tab = open_stall()
  tab.click("Order 4")
  wait(4s)
  tab.click("Show me")
  point(tab, 600, 100)
  expect becomes_true(80s, () => tab.has_text(css(".caption"), "Tip the right pan into the jar."))
  tab.pointer_down()
  tab.pointer_up()
  drag(tab, (825.0, 570.0), (1100.0, 500.0))
  wait(2s)
  tab.click("Hand over the jar")
  wait(300ms)
  expect tab.texts(css(".order h2, .order p, .takings"))
    == ["True to the last grain!", "The stallkeeper takes the coins.", "Takings: 0 of 30 coins"]
}

test "a newcomer who steps in on the opening show is neither asked nor warned" {
  set_time_limit(8m)
  tab = open_stall()
  wait(20s)
  expect tab.has_text(css(".caption"), "Pour turmeric") and tab.is_enabled("Hand over the jar")
  hold(tab, 428, 780, 100ms)
  expect tab.texts(css(".caption, .order small, dialog"))
    == ["Drag a brass weight into a pan.", "Order 1 of 10"]
  expect tab.is_disabled("Hand over the jar") and weight_is_near(tab, "400", 88, 650)
}

test "a player who was shown one order is paid for the next" {
  set_time_limit(8m)
  tab = open_stall()
  tab.click("Order 4")
  wait(4s)
  tab.click("Show me")
  expect becomes_true(80s, () => tab.is_visible("The stallkeeper takes the coins."))
  tab.click("Next customer")
  wait(4s)

  for (sack_x, grains) in [(266.0, 200), (428.0, 10), (914.0, 20)] {
    count_into_jar(tab, sack_x, grains)
  }

  expect tab.count(css(".caption small")) == 0
  tab.click("Hand over the jar")
  wait(300ms)
  expect tab.texts(css(".order p, .takings")) == ["You're paid 3 coins.", "Takings: 3 of 30 coins"]
}

test "night falls, and the stallkeeper is still serving" {
  set_time_limit(8m)
  tab = open_stall()
  wait(130s)
  look(tab)
  (sky, moon) = (color_at(tab, 420, 200), color_at(tab, 252, 266))
  expect sky.red < 70 and sky.blue < 120 and moon.red > 180

  // The fourth customer comes a few seconds before or after that, as the grains happen to fall.
  wait(10s)
  expect tab.texts(css(".order small")) == ["Order 4 of 10"]
}

test "the stall can be worked from the keyboard" {
  set_time_limit(8m)
  tab = open_stall()
  tab.focus(css("canvas"))
  for (key, time) in [("down", 600ms), (" ", 1s), ("up", 700ms)] {
    tab.key_down(key)
    wait(time)
    tab.key_up(key)
  }

  wait(1s)
  expect tab.texts(css(".tag")) == ["Hold to pour"]

  tab.press("s")
  wait(1s)
  expect tab.has_text(css(".caption"), "The 400 goes in the left pan.")

  tab.press("?")
  expect tab.is_visible("Back to the stall")
  tab.click("Back to the stall")
  expect not tab.is_visible("Back to the stall")
}

test "holding N down hands over the jar, and leaves the verdict to be read" {
  set_time_limit(8m)
  tab = open_stall()
  scoop_into_jar(tab, 266)
  tab.key_down("n")
  wait(500ms)
  tab.key_repeat("n")
  wait(200ms)
  expect tab.texts(css(".order p")) == ["No sale."]
}

type Gesture = hold_n | hold_enter | double_click

fn hold_key(tab: BrowserTab, key: Str) {
  tab.key_down(key)
  for _ in 0..3 {
    wait(200ms)
    tab.key_repeat(key)
  }

  tab.key_up(key)
}

test "one gesture takes the sale one step, and the next takes it another" {
  set_time_limit(8m)
  gesture = each(Gesture.all)
  tab = open_stall()
  scoop_into_jar(tab, 266)
  for next_step in ["Try again", "Hand over the jar"] {
    tab.focus(css(".controls .primary"))
    match gesture {
      :hold_n => hold_key(tab, "n")
      :hold_enter => hold_key(tab, "enter")
      :double_click => {
        tab.point_at(css(".controls .primary"), 20, 10)
        for _ in 0..2 {
          tab.pointer_down()
          tab.pointer_up()
          wait(200ms)
        }
      }
    }

    wait(1s)
    expect tab.texts(css(".controls .primary")) == [next_step]
  }
}

test "a finger moves a weight, fills the scoop, pours, and tips a pan into the jar" {
  set_time_limit(8m)
  tab = open_stall(has_touch: true)
  touch(tab, 88, 650)
  slide(tab, 340, 480)
  lift(tab)
  expect weight_is_near(tab, "400", 310, 550)

  touch(tab, 266, 780)
  lift(tab)
  touch(tab, 835, 380)
  wait(8s)
  lift(tab)
  wait(2s)
  touch(tab, 825, 590)
  slide(tab, 1100, 500)
  lift(tab)

  // The jar can't be handed over until the grains have landed.
  wait(5s)
  expect turmeric_in_jar(tab) == 460
}

test "a second finger neither takes the hand from the first, nor lets go for it" {
  set_time_limit(8m)
  tab = open_stall(has_touch: true)
  touch(tab, 88, 650)
  slide(tab, 590, 300)
  touch(tab, 266, 780, finger: 2)
  slide(tab, 825, 480, finger: 2)
  expect weight_is_near(tab, "400", 590, 335)
  lift(tab, finger: 2)
  expect weight_is_near(tab, "400", 590, 335)

  // Nor does one that's still down take over when the first is lifted.
  touch(tab, 250, 780, finger: 2)
  slide(tab, 340, 480)
  lift(tab)
  slide(tab, 266, 780, finger: 2)
  lift(tab, finger: 2)
  expect weight_is_near(tab, "400", 310, 550)
  expect tab.texts(css(".caption"))
    == ["Press a sack to fill the scoop, or hold on a heap to take from it."]
}

test "a press that's interrupted stops pouring, and the next touch is a new press" {
  set_time_limit(8m)
  tab = open_stall(has_touch: true)
  touch(tab, 266, 780)
  lift(tab)
  touch(tab, 1110, 380)
  wait(1s)
  if each(true, false) {
    tab.cancel_touch()
  } else {
    tab.lose_gpu(missing_for: 1s)
    wait(300ms)
    tab.finger_up()
  }

  wait(8s)
  expect tab.texts(css(".tag")) == ["Hold to pour"] and is_near(tab, css(".tag"), 1090, 346)

  touch(tab, 88, 650)
  slide(tab, 340, 480)
  lift(tab)
  expect weight_is_near(tab, "400", 310, 550)
  expect turmeric_in_jar(tab) is some(carats) and 50 < carats < 200
}

test "the sacks and the weights say what they are" {
  set_time_limit(8m)
  tab = open_stall()
  expect tab.texts(css(".stamp")) == ["150", "400", "800"]
  expect tab.texts(css(".sack-label small"))
    == ["5 a grain", "1 a grain", "20 a grain", "2 a grain", "2 a grain", "10 a grain", "mixed"]
  label = tab.bounding_box(css(".sack-label", showing: "turmeric"))
  expect label.x < 266 / 2 < label.x + label.width
}

test "a lost GPU doesn't lose the work in hand" {
  set_time_limit(8m)
  tab = open_stall()
  scoop_into_jar(tab, 266)
  tab.lose_gpu(missing_for: 3s)
  wait(8s)
  look(tab)
  expect color_at(tab, 1104, 645).red > 190 and color_at(tab, 266, 775).is_turmeric()
}

test "the stall is still there after a sleep that hid its tab and took its GPU" {
  set_time_limit(8m)
  tab = open_stall()
  scoop_into_jar(tab, 266)
  tab.hide()
  tab.lose_gpu(missing_for: 1s)
  wait(8s)
  tab.show()
  look(tab)
  expect color_at(tab, 1104, 645).red > 190 and color_at(tab, 266, 775).is_turmeric()
}

type Mishap = hide | show | lose_gpu | wait_for_gpu

test "in whatever order the tab and the GPU go and come back, the press ends and the work is kept" {
  set_time_limit(8m)
  mishaps: List<Mishap> = each(
    [:hide, :lose_gpu, :wait_for_gpu, :show],
    [:hide, :lose_gpu, :show, :wait_for_gpu],
    [:lose_gpu, :hide, :wait_for_gpu, :show],
    [:lose_gpu, :wait_for_gpu, :hide, :lose_gpu, :wait_for_gpu, :show],
  )
  tab = open_stall(has_touch: true)
  touch(tab, 266, 780)
  lift(tab)
  touch(tab, 1110, 380)
  wait(1s)
  for mishap in mishaps {
    match mishap {
      :hide => tab.hide()
      :show => tab.show()
      :lose_gpu => tab.lose_gpu(missing_for: 1s)
      :wait_for_gpu => wait(5s)
    }

    wait(100ms)
  }

  wait(3s)
  expect tab.texts(css(".tag")) == ["Hold to pour"]
  tab.finger_up()
  expect turmeric_in_jar(tab) is some(carats) and 50 < carats < 200
}

test "on a phone, the order and the controls stay clear of the scales" {
  set_time_limit(8m)
  tab = open_stall()
  tab.resize(390, 800)
  tab.click("Order 10")
  wait(4s)
  tab.click("Hint")
  (stage, order) = (tab.bounding_box(css(".stage")), tab.bounding_box(css(".order")))
  controls = tab.bounding_box(css(".controls"))
  expect order.y >= 0 and order.y + order.height < stage.y + stage.height / 10
  expect not controls.overlaps(stage) and not controls.overlaps(tab.bounding_box(css(".caption")))
}

test "the warning can be read on a phone of any size, and leaves the pans and sacks in sight" {
  set_time_limit(8m)
  tab = open_stall()
  tab.click("Show me")
  wait(10s)
  hold(tab, 600, 100, 100ms)
  is_upright = each(true, false)
  for short in [320, 375, 430] {
    for long in 480..=840 by 60 {
      if is_upright { tab.resize(short, long) } else { tab.resize(long, short) }
      small_print = tab.bounding_box(css(".caption small", text: warning))
      expect not tab.bounding_boxes(css(".controls, .order")).any(box => box.overlaps(small_print))

      stage = tab.bounding_box(css(".stage"))
      wares = BoundingBox { ..stage, y: stage.y + stage.height * 0.55, height: stage.height * 0.45 }
      expect not tab.bounding_box(css(".caption")).overlaps(wares)
    }
  }
}

test "a browser with no GPU is told so" {
  tab = open_tab("/")
  wait(50ms)
  expect tab.is_visible("This page needs WebGPU.")
}
