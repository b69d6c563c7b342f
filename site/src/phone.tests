// What can be read on an upright phone.
import test_tabs { BoundingBox, BrowserTab, css, wait }
import ./app { open_stall }
import ./calendar { choose }
import ./rules/year { order_on }

with test_tabs

fn is_inside(inner: BoundingBox, outer: BoundingBox) -> Bool {
  outer.x <= inner.x
    and inner.x + inner.width <= outer.x + outer.width
    and outer.y <= inner.y
    and inner.y + inner.height <= outer.y + outer.height
}

// Resizes the window, and returns its box.
fn phone(tab: BrowserTab, width: Int, height: Int) -> BoundingBox {
  tab.resize(width, height)
  BoundingBox { x: 0, y: 0, width: F64(width), height: F64(height) }
}

test "a phone shows what each grain weighs, clear of the sign and the buttons" {
  set_time_limit(8m)
  tab = open_stall()
  for width in [320, 360, 390, 430] {
    for height in 570..=840 by 15 {
      window = phone(tab, width, height)
      others = tab.bounding_boxes(css(".caption, .controls"))
      labels = tab.bounding_boxes(css(".sack-label small"))
      expect labels.size == 7
      for label in labels {
        expect is_inside(label, window) and label.height >= 8
        expect not others.any(box => box.overlaps(label))
      }
    }
  }

  _ = phone(tab, 360, 640)
  expect tab.texts(css(".sack-label small"))[4] == "2 a grain"
  expect tab.bounding_boxes(css(".sack-label b")).all(number => number.height >= 11)
}

test "the pointer's label stays inside the window, and beside the pointer" {
  set_time_limit(8m)
  tab = open_stall()
  tab.click("Start over")
  window = phone(tab, 360, 640)
  tab.point_at(css("canvas"), 26, 403)
  wait(200ms)
  expect is_inside(tab.bounding_box(css(".tag", text: "Fill the scoop")), window)

  tab.pointer_down()
  tab.pointer_up()
  wait(1s)
  for (x, y) in [(1.0, 300.0), (359.0, 300.0), (30.0, 1.0), (180.0, 300.0)] {
    tab.point_at(css("canvas"), x, y)
    wait(200ms)
    tag = tab.bounding_box(css(".tag", text: "Hold to pour"))
    expect is_inside(tag, window) and tag.x - 3 < x < tag.x + tag.width + 3
    expect (tag.y + tag.height / 2 - y).abs() < 20
  }
}

test "a fifth customer's whole order and hint fit above the sign and the scales" {
  set_time_limit(8m)
  tab = open_stall()
  days = List.filled_by(365, day => day)
  longest = try days.max_by(day => (order_on(day, 4).wants.size, order_on(day, 4).hint.size))
  wordiest = try days.max_by(day => order_on(day, 4).hint.size)
  for day in [0, longest, wordiest] {
    choose(tab, "Day {day + 1}")
    tab.click("Customer 5")
    wait(4s)
    tab.click("Hint")
    for (width, height) in [(360, 640), (320, 568), (390, 800)] {
      window = phone(tab, width, height)
      (order, stage) = (tab.bounding_box(css(".order")), tab.bounding_box(css(".stage")))
      expect is_inside(order, window) and not order.overlaps(tab.bounding_box(css(".caption")))
      expect order.y + order.height < stage.y + stage.height / 10
      expect tab.bounding_boxes(css(".order li")).all(box => is_inside(box, order))
      expect is_inside(tab.bounding_box(css(".order .hint", text: order_on(day, 4).hint)), order)
    }
  }
}

test "the longest order is whole on a short phone, and leaves the sign in sight" {
  set_time_limit(8m)
  tab = open_stall()
  tab.click("Order 10")
  wait(4s)
  for _ in ["closed", "open"] {
    for (width, height) in [(320, 480), (320, 568), (360, 640), (430, 560)] {
      window = phone(tab, width, height)
      order = tab.bounding_box(css(".order"))
      expect is_inside(order, window) and not order.overlaps(tab.bounding_box(css(".caption")))
    }

    tab.click("Hint")
  }
}
