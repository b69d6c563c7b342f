// What the picture shows. Compiling the shaders in software is slow, so each test looks at many
// things.
import test_tabs { css, wait }
import ../helpers/colors { Color, color_at, look }
import ../helpers/input { drag, hold, point }
import ../helpers/visit { choose, open_stall }

with test_tabs

test "the stall opens with its scales, weights, jar, scoop and sacks in place" {
  set_time_limit(8m)
  tab = open_stall()
  look(tab)
  (sky, lantern) = (color_at(tab, 355, 140), color_at(tab, 120, 215))
  expect sky.blue > sky.red + 30 and lantern.red > 230 and lantern.green > 180
  expect color_at(tab, 110, 474).is_tile()

  for (x, y) in [(490.0, 177.0), (355.0, 556.0), (825.0, 556.0), (570.0, 660.0), (170.0, 625.0)] {
    expect color_at(tab, x, y).is_brass()
  }

  expect color_at(tab, 1104, 500).red > color_at(tab, 1010, 500).red + 20
  expect not color_at(tab, 820, 645).is_tile()

  // The first customer has a red scarf and a blue robe.
  (scarf, robe) = (color_at(tab, 1310, 550), color_at(tab, 1245, 610))
  expect scarf.red > 2 * scarf.green and robe.blue > robe.red + 50

  expect color_at(tab, 104, 780).is_peppercorn() and color_at(tab, 266, 724).is_turmeric()
  expect color_at(tab, 428, 770).is_star_anise() and color_at(tab, 590, 780).is_mustard()
  expect color_at(tab, 752, 770).is_chili() and color_at(tab, 914, 775).is_cardamom()
}

test "a player weighs out turmeric and tips it into the jar" {
  set_time_limit(8m)
  tab = open_stall()
  drag(tab, (88.0, 650.0), (340.0, 480.0))
  expect tab.texts(css(".caption"))
    == ["Press a sack to fill the scoop, or hold on a heap to take from it."]
  expect tab.bounding_box(css(".stamp", text: "400")).x > 140

  // The left pan has sunk, the needle has swung right, and the scoop is full.
  hold(tab, 266, 780, 100ms)
  point(tab, 835, 380)
  expect tab.texts(css(".tag")) == ["Hold to pour"]
  look(tab)
  expect color_at(tab, 385, 589).is_brass() and color_at(tab, 825, 556).is_tile()
  expect color_at(tab, 646, 548).green < 85 and color_at(tab, 575, 585).red > 190
  expect color_at(tab, 925, 390).is_turmeric()

  // Turmeric is falling, and then stands in a heap, which weighs more than the brass.
  tab.pointer_down()
  wait(1s)
  look(tab)
  expect (any x in 0..12 { color_at(tab, 818 + F64(x) * 2, 420).red > 190 })
  wait(7s)
  tab.pointer_up()
  wait(2s)
  look(tab)
  expect color_at(tab, 825, 520).is_turmeric() and color_at(tab, 825, 577).is_brass()

  drag(tab, (825.0, 590.0), (1100.0, 500.0))
  look(tab)
  expect color_at(tab, 1090, 645).red > 190 and not color_at(tab, 825, 500).is_turmeric()

  // The last of a damp powder takes a while to leave the pan.
  wait(3s)
  expect tab.texts(css(".caption")) == ["Weigh the next heap, or hand over the jar."]
}

test "the jewel lights when the pans agree, and a mixture shows its stripes" {
  set_time_limit(8m)
  tab = open_stall()
  hold(tab, 1076, 780, 100ms)
  hold(tab, 365, 420, 4s)
  hold(tab, 266, 780, 100ms)
  point(tab, 835, 300)
  look(tab)
  expect color_at(tab, 590, 630).green < 110

  bore = List.filled_by(14, k => color_at(tab, 350, 580 - F64(k) * 4))
  expect bore.any(color => color.is_chili()) and bore.any(color => color.is_mustard())

  hold(tab, 835, 300, 10s)
  wait(6s)
  look(tab)
  expect tab.has_text(css(".caption"), "The pans agree.")
  lit = color_at(tab, 590, 630)
  expect lit.green > 200 and lit.green > lit.red + 30

  // One more speck puts it out, and the page no longer says that they agree.
  hold(tab, 266, 780, 100ms)
  hold(tab, 835, 300, 100ms)
  look(tab)
  expect color_at(tab, 590, 630).green < 110
    and not tab.has_text(css(".caption"), "The pans agree.")

  // Powder that's poured on the counter tints the air beside it.
  clear_air = color_at(tab, 962, 632)
  hold(tab, 266, 780, 100ms)
  point(tab, 1008, 200)
  tab.pointer_down()
  wait(2s)
  look(tab)
  expect clear_air.red + 15 < color_at(tab, 962, 632).red < 190
  expect color_at(tab, 992, 664).is_turmeric()

  // Two scoopfuls have lowered the mound in the sack.
  expect color_at(tab, 266, 724).red < 150 and color_at(tab, 266, 770).is_turmeric()
}

test "night falls, and the stallkeeper is still serving" {
  set_time_limit(8m)
  tab = open_stall()
  wait(130s)
  look(tab)
  (sky, moon) = (color_at(tab, 420, 200), color_at(tab, 252, 266))
  expect sky.red < 70 and sky.blue < 120 and moon.red > 180

  // The fourth customer comes a few seconds before or after that, as the grains happen to fall.
  wait(10s)
  expect tab.texts(css(".order small")) == ["Order 4 of 10"]
}

test "the sacks and the weights say what they are" {
  set_time_limit(8m)
  tab = open_stall()
  expect tab.texts(css(".stamp")) == ["150", "400", "800"]
  expect tab.texts(css(".sack-label small"))
    == ["5 a grain", "1 a grain", "20 a grain", "2 a grain", "2 a grain", "10 a grain", "mixed"]
  label = tab.bounding_box(css(".sack-label", showing: "turmeric"))
  expect label.x < 266 / 2 < label.x + label.width
}

test "a day's customer doesn't look like the day before's" {
  set_time_limit(8m)
  tab = open_stall()
  var robes = List<Color>()
  for day in ["Day 1", "Day 2"] {
    choose(tab, day)
    look(tab)
    robes.push(color_at(tab, 1245, 610))
  }

  // The first is plum, and the second is blue.
  expect robes[0].red > 2 * robes[0].green and robes[1].red < robes[1].green
}
