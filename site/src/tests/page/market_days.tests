// Playing the market days, and what the browser remembers of them.
import json
import test_tabs { BrowserTab, becomes_true, css, wait }
import ../../rules/best { Coins }
import ../../rules/customers { Customer }
import ../../rules/year { order_on }
import ../helpers/methods { numbered }
import ../helpers/pouring { count_into_jar, fill }
import ../helpers/reading { is_open_at, standing, verdict }
import ../helpers/sales { after_sales }
import ../helpers/visit { choose, go_on, open_stall }

with test_tabs

// Each day that has paid, as its number and its coins, and then the year's total.
fn open_books(tab: BrowserTab) -> List<Text> {
  tab.click("Market days")
  tab.texts(css(".calendar > p")) + tab.texts(css(".days .begun > :is(b, small)"))
}

fn save(tab: BrowserTab, sales: [(Customer, Coins)]) {
  tab.store(:local, "takings", json.encode(after_sales(sales)))
}

test "a day's orders, brass and hints are the same in any browser, whatever was played before" {
  set_time_limit(8m)
  for earlier in [false, true] {
    tab = open_stall(browser: "browser {earlier}")
    if earlier {
      go_on(tab, "Order 3")
      choose(tab, "Day 7")
    }

    choose(tab, "Day 200")
    for turn in 0..5 {
      go_on(tab, "Customer {turn + 1}")
      expect not tab.is_visible(css(".order .hint"))
      tab.click("Hint")
      order = order_on(199, turn)
      expect standing(tab)[0] == "Day 200, customer {turn + 1} of 5"
      expect tab.texts(css(".order ul li")) == order.wants.map(it => "{it.carats} {it.spice.label}")
      expect tab.texts(css(".stamp")) == order.provided.map(brass => "{brass.carats}")
      expect tab.is_visible(css(".order .hint")) and tab.texts(css(".hint li")) == numbered(order)
    }

    tab.close()
  }
}

test "each customer's best and the day last played outlast a reload" {
  set_time_limit(15m)
  tab = open_stall()
  choose(tab, "Day 12")
  fill(tab)
  go_on(tab, "Next customer")
  fill(tab, grains_short: 1)
  expect standing(tab) == ["Day 12, customer 2 of 5", "Day 12: 5 of 15 coins"]
  go_on(tab, "Customer 1")
  fill(tab, grains_short: 1)
  expect verdict(tab) == ["That's fair measure.", "You're paid 2 coins."]
  expect standing(tab) == ["Day 12, customer 1 of 5", "Day 12: 5 of 15 coins"]
  expect List.filled_by(5, k => tab.attribute("Customer {k + 1}", "data-coins") else "none")
    == ["3", "2", "0", "0", "0"]

  tab.reload()
  wait(1s)
  expect standing(tab) == ["Order 1 of 10", "Takings: 0 of 30 coins"]
  expect open_books(tab) == ["The year's total: 5 coins", "12", "5"] and is_open_at(tab, "Day 12")
  go_on(tab, "Day 12")
  expect standing(tab)[0] == "Day 12, customer 2 of 5"
}

test "the stallkeeper ends the year, and the next day is the first, and the player's own" {
  set_time_limit(15m)
  tab = open_stall()
  choose(tab, "Day 365")
  go_on(tab, "Customer 5")
  tab.click("Show me")
  expect becomes_true(3m, () => tab.is_visible("True to the last grain!"))
  expect verdict(tab)
    == ["True to the last grain!", "The stallkeeper takes the coins.", "The day's coins: 0"]
  expect open_books(tab) == ["The year's total: 0 coins"] and is_open_at(tab, "Day 365")
  tab.press("escape")

  go_on(tab, "Next day")
  expect standing(tab) == ["Day 1, customer 1 of 5", "Day 1: 0 of 15 coins"]
  expect tab.count(css(".caption small")) == 0
  fill(tab)
  expect verdict(tab) == ["True to the last grain!", "You're paid 3 coins."]
}

test "five exact jars make a perfect day, and a refused one says nothing of the day" {
  set_time_limit(30m)
  tab = open_stall()
  choose(tab, "Day 1")
  for _ in 0..4 {
    fill(tab)
    expect verdict(tab) == ["True to the last grain!", "You're paid 3 coins."]
    go_on(tab, "Next customer")
  }

  count_into_jar(tab, 266, 1)
  go_on(tab, "Hand over the jar")
  expect verdict(tab) == ["That isn't what I asked for.", "No sale."]
  go_on(tab, "Try again")
  fill(tab)
  expect verdict(tab)[1..] == ["You're paid 3 coins.", "The day's coins: 15", "A perfect day!"]
  expect tab.is_enabled("Next day")
  expect open_books(tab) == ["The year's total: 15 coins", "1", "15"]
  expect tab.texts(css(".days button:has(svg) b")) == ["1"]
  go_on(tab, "Day 1")
  expect standing(tab) == ["Day 1, customer 1 of 5", "Day 1: 15 of 15 coins"]
}

test "the ten orders keep the takings that were saved before there were market days" {
  set_time_limit(15m)
  tab = open_stall()
  tab.store(:local, "takings", "[3,0,0,0,0,0,0,0,0,2]")
  tab.reload()
  wait(1s)
  expect standing(tab)[1] == "Takings: 5 of 30 coins"
  expect open_books(tab) == ["The year's total: 0 coins"]
  tab.press("escape")

  go_on(tab, "Order 10")
  fill(tab)
  go_on(tab, "Next customer")
  expect standing(tab) == ["Day 1, customer 1 of 5", "Day 1: 0 of 15 coins"]
  fill(tab)
  choose(tab, "The ten orders")
  expect standing(tab) == ["Order 1 of 10", "Takings: 6 of 30 coins"]
}

test "order 10 leads to the day last played, and a sale keeps what another tab has saved" {
  set_time_limit(15m)
  tab = open_stall()
  choose(tab, "Day 40")
  choose(tab, "The ten orders")
  go_on(tab, "Order 10")
  save(
    tab,
    List.filled_by(5, turn => (Customer.of_day(39, turn), if turn == 1 { Coins(2) } else { 3 }))
      + [(:of_day(364, 4), 3)],
  )
  fill(tab)
  go_on(tab, "Next customer")
  expect standing(tab) == ["Day 40, customer 2 of 5", "Day 40: 14 of 15 coins"]
  expect open_books(tab) == ["The year's total: 17 coins", "40", "14", "365", "3"]
  expect tab.count(css(".days svg")) == 0
}
