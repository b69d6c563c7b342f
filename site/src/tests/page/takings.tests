// Verdicts and coins on the ten orders, and what the browser remembers of them.
import test_tabs { css, wait }
import ../helpers/colors { color_at, look }
import ../helpers/pouring { pour_all_but, scoop_into_jar }
import ../helpers/reading { lines, verdict }
import ../helpers/visit { at_order, go_on, open_stall }

with test_tabs

test "a wrong jar is refused, and a fair one is corked and paid for" {
  set_time_limit(8m)
  tab = open_stall()
  expect tab.texts(css(".order li")) == ["400 peppercorns", "400 turmeric", "400 star anise"]
  expect tab.is_disabled("Hand over the jar")

  scoop_into_jar(tab, 104)
  scoop_into_jar(tab, 914)
  tab.click("Hand over the jar")
  wait(1s)
  expect tab.texts(css(".order h2, .order p")) == ["That isn't what I asked for.", "No sale."]
  expect tab.texts(css(".order li.wrong"))
    == ["0 turmeric 400 short", "0 star anise 400 short", "410 cardamom pods unasked"]

  tab.click("Try again")
  for sack_x in [104.0, 266.0, 428.0] { scoop_into_jar(tab, sack_x) }
  tab.click("Hand over the jar")
  wait(2s)
  expect tab.texts(css(".order li"))
    == ["405 peppercorns 5 over", "402 turmeric 2 over", "420 star anise 20 over"]
  expect tab.texts(css(".order h2, .order p")) == ["That's fair measure.", "You're paid 2 coins."]
  expect tab.is_visible("Takings: 2 of 30 coins")
  look(tab)
  cork = color_at(tab, 1104, 418)
  expect cork.red > cork.blue + 60
  expect color_at(tab, 1004, 648).red > 150 and color_at(tab, 930, 660).red < 150

  // The second customer wears orange, and brings an empty jar.
  tab.click("Next customer")
  wait(4s)
  expect tab.texts(css(".order small, .order li"))
    == ["Order 2 of 10", "550 mustard seed", "150 chili flakes"]
  look(tab)
  (robe, jar) = (color_at(tab, 1245, 610), color_at(tab, 1104, 645))
  expect robe.red > robe.blue + 100 and jar.green > jar.red

  tab.reload()
  wait(1s)
  expect tab.is_visible("Takings: 2 of 30 coins")
  expect tab.attribute("Order 1", "data-coins") == "2"
}

test "an order's best sale is remembered, whether a better or a worse one follows it" {
  set_time_limit(8m)
  tab = open_stall()
  tab.click("Order 4")
  wait(4s)

  // Each flake of chili is 2 carats.
  for (flakes_left_out, words, best) in [
    (21, "You're paid 2 coins.", 2),
    (30, "You're paid 3 coins.", 3),
    (21, "You're paid 2 coins.", 3),
    (0, "No sale.", 3),
  ] {
    pour_all_but(tab, 752, flakes_left_out)
    tab.click("Hand over the jar")
    wait(300ms)
    expect tab.texts(css(".order p")) == [words]
    expect tab.texts(css(".takings")) == ["Takings: {best} of 30 coins"]
    tab.click("Start over")
    wait(300ms)
  }

  tab.reload()
  wait(1s)
  expect List.filled_by(10, k => tab.attribute("Order {k + 1}", "data-coins") else "none")
    == ["0", "0", "0", "3", "0", "0", "0", "0", "0", "0"]
}

test "a sale is added to the takings of an earlier visit, under its own order" {
  set_time_limit(8m)
  tab = open_stall()
  tab.store(:local, "takings", "[3,0,2]")
  tab.click("Order 4")
  wait(4s)
  pour_all_but(tab, 752, 21)
  tab.click("Hand over the jar")
  tab.click("Order 5")
  wait(4s)
  expect tab.texts(css(".order small, .takings")) == ["Order 5 of 10", "Takings: 7 of 30 coins"]
  expect tab.stored(:local, "takings") == "[3,0,2,2]"
}

// README.md gives this as a known limit.
test "a scoopful of the mixed sack is fair measure for 300 of mustard and 150 of chili" {
  set_time_limit(8m)
  tab = at_order(6)
  for line in ["150 mustard seed", "300 star anise"] { tab.click(line) }
  expect lines(tab) == ["300 mustard seed", "150 chili flakes"]
  pour_all_but(tab, 1076, 0)
  go_on(tab, "Hand over the jar")
  expect verdict(tab) == ["That's fair measure.", "You're paid 2 coins."]
  expect lines(tab) == ["306 mustard seed 6 over", "154 chili flakes 4 over"]
}
