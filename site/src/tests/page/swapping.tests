// Pressing a spice on the customer's card.
import test_tabs { BrowserTab, becomes_true, css, wait }
import ../helpers/input { click_twice_at, hold_down }
import ../helpers/pouring { drop_a_grain_in_a_pan, fill, pour_all_but }
import ../helpers/reading { is_asking, lines, pans_are_empty, verdict, warning, weight_is_near }
import ../helpers/visit { at_order, choose, go_on, open_stall }

with test_tabs

// Returns the card's lines once the world has heard of the press.
fn press(tab: BrowserTab, line: Str) -> List<Text> {
  tab.click(line)
  wait(200ms)
  lines(tab)
}

test "a pressed line keeps its place and its weight, and the brass is the same" {
  set_time_limit(8m)
  tab = at_order(2)
  expect press(tab, "550 mustard seed") == ["550 cardamom pods", "150 chili flakes"]
  expect press(tab, "550 cardamom pods") == ["550 peppercorns", "150 chili flakes"]
  expect press(tab, "550 peppercorns") == ["550 turmeric", "150 chili flakes"]
  expect tab.texts(css(".stamp")) == ["150", "400", "800"]
  expect not tab.is_visible("Nothing else will do.")
}

test "a line is reached by Tab, and keeps the focus as Enter goes round the sacks" {
  set_time_limit(8m)
  tab = at_order(4)
  tab.focus(css("canvas"))
  tab.press("tab")
  for spice in [
    "cardamom pods", "peppercorns", "turmeric", "star anise", "mustard seed", "chili flakes",
  ] {
    tab.press("enter")
    wait(200ms)
    expect lines(tab) == ["400 {spice}"] and tab.is_focused("400 {spice}")
  }

  hold_down(tab, "enter")
  expect lines(tab) == ["400 cardamom pods"]
  hold_down(tab, " ")
  wait(200ms)
  expect lines(tab) == ["400 peppercorns"]
}

test "the card says for a few seconds that nothing else will do" {
  set_time_limit(8m)
  tab = at_order(10)
  (before, box) = (lines(tab), tab.bounding_box("100 turmeric"))
  expect before.size == 6 and press(tab, "100 turmeric") == before
  wait(2s)
  expect tab.is_visible("Nothing else will do.") and tab.bounding_box("100 turmeric") == box
  wait(2s)
  expect not tab.is_visible("Nothing else will do.") and lines(tab) == before
  expect tab.is_visible("Equal weights, please, in carats:")
}

test "the hint and Show me go by a market customer's changed order" {
  set_time_limit(15m)
  tab = open_stall()
  choose(tab, "Day 1")
  go_on(tab, "Customer 3")
  expect lines(tab) == ["200 turmeric", "800 chili flakes"]
  expect press(tab, "200 turmeric") == ["200 star anise", "800 chili flakes"]
  tab.click("Hint")
  expect tab.has_text(css(".hint"), "star anise") and not tab.has_text(css(".hint"), "turmeric")

  tab.click("Show me")
  expect becomes_true(3m, () => tab.is_visible("True to the last grain!"))
  expect lines(tab) == ["200 star anise", "800 chili flakes"]
  expect verdict(tab) == ["True to the last grain!", "The stallkeeper takes the coins."]
}

test "a swap leaves the jar alone, is judged and paid for, and ends when the customer leaves" {
  set_time_limit(8m)
  tab = at_order(4)
  pour_all_but(tab, 752, 30)
  expect press(tab, "400 chili flakes") == ["400 cardamom pods"] and not is_asking(tab)

  go_on(tab, "Hand over the jar")
  for spice in ["chili", "cardamom"] {
    _ = press(tab, css(".order [data-spice={spice}]"))
    expect lines(tab) == ["400 chili flakes unasked", "0 cardamom pods 400 short"]
    expect verdict(tab) == ["That isn't what I asked for.", "No sale."]
  }

  go_on(tab, "Try again")
  expect lines(tab) == ["400 cardamom pods"]
  fill(tab)
  expect tab.is_visible("Takings: 3 of 30 coins") and tab.attribute("Order 4", "data-coins") == "3"
  go_on(tab, "Order 4")
  expect lines(tab) == ["400 chili flakes"]
}

test "a swap clears the opening show, and takes over Show me where it stands" {
  set_time_limit(8m)
  tab = open_stall()
  wait(20s)
  expect tab.is_enabled("Hand over the jar")
  expect press(tab, "400 peppercorns") == ["400 mustard seed", "400 turmeric", "400 star anise"]
  wait(2s)
  expect pans_are_empty(tab) and tab.is_disabled("Hand over the jar")
  expect weight_is_near(tab, "400", 88, 650) and tab.count(css(".caption small")) == 0

  go_on(tab, "Order 4")
  tab.click("Show me")
  expect becomes_true(40s, () => tab.has_text(css(".caption"), "Share the right heap"))
  expect press(tab, "400 chili flakes") == ["400 cardamom pods"]
  wait(5s)
  expect tab.texts(css(".caption small")) == [warning]

  // The brass is off by now, so it's her chili that keeps the sign from asking for a weight.
  expect weight_is_near(tab, "800", 158, 640)
  expect not tab.has_text(css(".caption"), "Drag a brass weight")
}

test "a hint of the ten names the new spice, and a swap isn't saved" {
  set_time_limit(8m)
  tab = at_order(9)
  tab.click("Hint")
  expect tab.has_text(css(".hint"), "Halve 400 of the mustard.")
  expect press(tab, "200 mustard seed") == ["350 cardamom pods", "200 chili flakes"]
  expect tab.has_text(css(".hint"), "chili") and not tab.has_text(css(".hint"), "mustard")

  tab.reload()
  wait(1s)
  go_on(tab, "Order 9")
  expect lines(tab) == ["350 cardamom pods", "200 mustard seed"]
}

// Otherwise a jar could be handed over while the card still showed the order from before the swap.
test "the card changes as it's pressed, without waiting for a frame" {
  set_time_limit(8m)
  tab = at_order(4)
  pressed = css(".order button:focus")
  always(() => tab.texts(pressed) != ["400 chili flakes"], () => tab.click("400 chili flakes"))
  expect tab.texts(pressed) == ["400 cardamom pods"]
}

test "nothing is swapped through the question or the calendar, or by what closes them" {
  set_time_limit(8m)
  tab = at_order(4)
  drop_a_grain_in_a_pan(tab)
  box = tab.bounding_box("400 chili flakes")

  // The focus comes back to the line while Enter is still down.
  tab.focus("400 chili flakes")
  tab.press("r")
  expect is_asking(tab)
  hold_down(tab, "enter")
  expect not is_asking(tab) and lines(tab) == ["400 chili flakes"]

  for button in ["Start over", "Market days"] {
    go_on(tab, button)
    expect tab.count(css("dialog")) == 1
    click_twice_at(tab, box.x + box.width - 10, box.y + 5)
    tab.press("escape")
    wait(1s)
    expect tab.count(css("dialog")) == 0 and lines(tab) == ["400 chili flakes"]
  }

  tab.click("Sweep the counter")
  expect press(tab, "400 chili flakes") == ["400 cardamom pods"]
}

test "a line can't be pressed while its customer walks" {
  set_time_limit(8m)
  tab = open_stall()
  tab.click("Order 4")
  wait(2s)
  expect tab.is_disabled("400 chili flakes")
  wait(2s)
  expect tab.is_enabled("400 chili flakes")
}
