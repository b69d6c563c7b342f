// What can be read on a phone.
import test_tabs { BoundingBox, BrowserTab, css, wait }
import ../../rules/orders { Order }
import ../../rules/year { order_on }
import ../helpers/every_order { after_presses, all_orders_of }
import ../helpers/input { hold }
import ../helpers/methods { numbered, steps_of }
import ../helpers/reading { is_inside, lines, warning }
import ../helpers/visit { choose, open_stall, resize_window }

with test_tabs

test "a phone shows what each grain weighs, clear of the sign and the buttons" {
  set_time_limit(8m)
  tab = open_stall()
  for width in [320, 360, 390, 430] {
    for height in 570..=840 by 15 {
      window = resize_window(tab, width, height)
      others = tab.bounding_boxes(css(".caption, .controls"))
      labels = tab.bounding_boxes(css(".sack-label small"))
      expect labels.size == 7
      for label in labels {
        expect is_inside(label, window) and label.height >= 8
        expect not others.any(box => box.overlaps(label))
      }
    }
  }

  _ = resize_window(tab, 360, 640)
  expect tab.texts(css(".sack-label small"))[4] == "2 a grain"
  expect tab.bounding_boxes(css(".sack-label b")).all(number => number.height >= 11)
}

test "the pointer's label stays inside the window, and beside the pointer" {
  set_time_limit(8m)
  tab = open_stall()
  tab.click("Start over")
  window = resize_window(tab, 360, 640)
  tab.point_at(css("canvas"), 26, 403)
  wait(200ms)
  expect is_inside(tab.bounding_box(css(".tag", text: "Fill the scoop")), window)

  tab.pointer_down()
  tab.pointer_up()
  wait(1s)
  for (x, y) in [(1.0, 300.0), (359.0, 300.0), (30.0, 1.0), (180.0, 300.0)] {
    tab.point_at(css("canvas"), x, y)
    wait(200ms)
    tag = tab.bounding_box(css(".tag", text: "Hold to pour"))
    expect is_inside(tag, window) and tag.x - 3 < x < tag.x + tag.width + 3
    expect (tag.y + tag.height / 2 - y).abs() < 20
  }
}

// A part of the stage, given in its units.
fn on_stage(tab: BrowserTab, x: F64, y: F64, width: F64, height: F64) -> BoundingBox {
  stage = tab.bounding_box(css(".stage"))
  unit = stage.width / 1440
  BoundingBox {
    x: stage.x + x * unit,
    y: stage.y + y * unit,
    width: width * unit,
    height: height * unit,
  }
}

fn is_uncovered(tab: BrowserTab, part: BoundingBox) -> Bool {
  not tab.bounding_boxes(css(".order, .caption, .controls")).any(box => box.overlaps(part))
}

fn is_card_whole(tab: BrowserTab, window: BoundingBox) -> Bool {
  card = tab.bounding_box(css(".order"))
  is_inside(card, window)
    and tab.bounding_boxes(css(".order li, .hint")).all(box => is_inside(box, card))
    and not tab.bounding_boxes(css(".caption, .controls")).any(box => box.overlaps(card))
}

// That's everything from the top of the needle to the labels on the sacks.
fn are_scales_in_sight(tab: BrowserTab) -> Bool {
  is_uncovered(tab, on_stage(tab, 180, 200, 830, 690))
}

fn open_fifth_hint(tab: BrowserTab, day: Int) {
  choose(tab, "Day {day + 1}")
  tab.click("Customer 5")
  wait(4s)
  tab.click("Hint")
}

// The days whose fifth customers need the most room, by one measure or another.
fn fullest_days() -> List<Int> {
  days = List.filled_by(365, day => day)
  [
    days.max_by(day => (order_on(day, 4).wants.size, letters_in_hint(order_on(day, 4)))),
    days.max_by(day => letters_in_hint(order_on(day, 4))),
    days.max_by(day => rows_on_card(order_on(day, 4))),
  ].filter_map(day => day)
}

fn letters_in_hint(order: Order) -> Int { steps_of(order).sum(step => step.size) }

// A phone has room for two spices on a row, or about 60 letters of a step.
fn rows_on_card(order: Order) -> Int {
  order.wants.size.ceil_div(2) + steps_of(order).sum(step => step.size.ceil_div(60))
}

test "a fifth customer's whole order and hint fit above the scales, clear of the sign" {
  set_time_limit(8m)
  tab = open_stall()
  for day in [0] + fullest_days() {
    open_fifth_hint(tab, day)
    expect tab.texts(css(".hint li")) == numbered(order_on(day, 4))
    for (width, height) in [(360, 640), (320, 568), (390, 800)] {
      window = resize_window(tab, width, height)
      expect is_card_whole(tab, window) and are_scales_in_sight(tab)
    }
  }
}

test "the sign's warning can be read on a phone while a hint's steps are open" {
  set_time_limit(8m)
  tab = open_stall()
  open_fifth_hint(tab, 45)
  tab.click("Show me")
  wait(10s)
  hold(tab, 600, 100, 100ms)
  expect tab.has_text(css(".caption small"), "the coins are hers")
  for width in [320, 360, 430] {
    for height in 480..=840 by 44 {
      window = resize_window(tab, width, height)
      sign = tab.bounding_box(css(".caption"))
      expect is_inside(sign, window)
      expect not tab.bounding_boxes(css(".order, .controls")).any(box => box.overlaps(sign))
    }
  }
}

test "the longest order is whole on a short phone, and leaves the sign in sight" {
  set_time_limit(8m)
  tab = open_stall()
  tab.click("Order 10")
  wait(4s)
  for _ in ["closed", "open"] {
    for (width, height) in [(320, 480), (320, 568), (360, 640), (430, 560)] {
      window = resize_window(tab, width, height)
      order = tab.bounding_box(css(".order"))
      expect is_inside(order, window) and not order.overlaps(tab.bounding_box(css(".caption")))
    }

    tab.click("Hint")
  }
}

// The jar, with its lip.
fn is_jar_in_sight(tab: BrowserTab) -> Bool {
  is_uncovered(tab, on_stage(tab, 1022, 430, 164, 244))
}

test "an open hint leaves the jar in sight, on a phone held sideways or in a larger window" {
  set_time_limit(8m)
  tab = open_stall()
  for day in [none, some(45)] + fullest_days().map(it => some(it)) {
    if day is some(chosen) {
      open_fifth_hint(tab, chosen)
    } else {
      tab.click("Order 10")
      wait(4s)
      tab.click("Hint")
    }

    for (width, height) in [(568, 320), (640, 360), (800, 360), (932, 430), (1440, 900)] {
      window = resize_window(tab, width, height)
      card = tab.bounding_box(css(".order"))
      expect is_jar_in_sight(tab) and is_inside(card, window)
      expect not tab.bounding_boxes(css(".caption, .controls")).any(box => box.overlaps(card))
      expect tab.bounding_boxes(css(".order ul, .order details")).all(box => is_inside(box, card))

      // The narrower ones have to scroll the hint.
      if width >= 800 { expect is_card_whole(tab, window) }
    }
  }
}

test "a touch swaps a spice on a phone, and the numbered hint stays open and follows it" {
  set_time_limit(8m)
  tab = open_stall(has_touch: true)
  window = resize_window(tab, 360, 640)
  open_fifth_hint(tab, 45)
  expect tab.texts(css(".hint li b")) == ["1.", "2.", "3.", "4.", "5.", "6.", "7.", "8."]
  box = tab.bounding_box("500 peppercorns")
  tab.tap("500 peppercorns")
  wait(200ms)
  expect lines(tab) == ["500 star anise", "150 turmeric", "250 mustard seed", "100 cardamom pods"]
  expect tab.bounding_box("500 star anise") == box
  expect tab.texts(css(".hint li"))[5]
    == "6. Weigh 500 of star anise against the other 100 and the 400."
  expect is_card_whole(tab, window) and are_scales_in_sight(tab)

  sideways = resize_window(tab, 800, 360)
  expect is_jar_in_sight(tab) and is_card_whole(tab, sideways)
}

// The fewest presses that lead a day's fifth customer to this order.
fn presses_for(day: Int, goal: Order) -> List<Int> {
  var routes: List<List<Int>> = [[]], seen = Set.of([order_on(day, 4).wants]), done = 0
  while after_presses(:of_day(day, 4), routes[done]) != goal {
    for line in 0..goal.wants.size {
      route = routes[done] + [line]
      wants = after_presses(:of_day(day, 4), route).wants
      if seen.has(wants) { continue }
      seen.add(wants)
      routes.push(route)
    }

    done += 1
  }

  routes[done]
}

test "the fullest card that any swaps can make still fits an upright phone" {
  set_time_limit(8m)
  fullest = List.filled_by(365, day => (day, all_orders_of(:of_day(day, 4)).max_by(rows_on_card)))
  (day, order) = try fullest.max_by(((_, it)) => it.map(rows_on_card) else 0)
  tab = open_stall()
  open_fifth_hint(tab, day)
  for line in presses_for(day, try order) {
    tab.click(css(".order ul li:nth-child({line + 1}) button"))
  }

  expect tab.texts(css(".hint li")) == numbered(try order)
  for (width, height) in [(360, 640), (320, 568), (390, 800)] {
    window = resize_window(tab, width, height)
    expect is_card_whole(tab, window) and are_scales_in_sight(tab)
  }
}

test "on a phone, the order and the controls stay clear of the scales" {
  set_time_limit(8m)
  tab = open_stall()
  tab.resize(390, 800)
  tab.click("Order 10")
  wait(4s)
  tab.click("Hint")
  (stage, order) = (tab.bounding_box(css(".stage")), tab.bounding_box(css(".order")))
  controls = tab.bounding_box(css(".controls"))
  expect order.y >= 0 and order.y + order.height < stage.y + stage.height / 10
  expect not controls.overlaps(stage) and not controls.overlaps(tab.bounding_box(css(".caption")))
}

test "the warning can be read on a phone of any size, and leaves the pans and sacks in sight" {
  set_time_limit(8m)
  tab = open_stall()
  tab.click("Show me")
  wait(10s)
  hold(tab, 600, 100, 100ms)
  is_upright = each(true, false)
  for short in [320, 375, 430] {
    for long in 480..=840 by 60 {
      if is_upright { tab.resize(short, long) } else { tab.resize(long, short) }
      small_print = tab.bounding_box(css(".caption small", text: warning))
      expect not tab.bounding_boxes(css(".controls, .order")).any(box => box.overlaps(small_print))

      stage = tab.bounding_box(css(".stage"))
      wares = BoundingBox { ..stage, y: stage.y + stage.height * 0.55, height: stage.height * 0.45 }
      expect not tab.bounding_box(css(".caption")).overlaps(wares)
    }
  }
}
