import ../tests/helpers/sales { after_sales }

test "a day begins with its first customer who has yet to pay three coins, or else its first" {
  var best = after_sales([(:of_day(11, 0), 3), (:of_day(11, 1), 2), (:of_day(11, 2), 3)])
  expect first_on(best, 11) == :of_day(11, 1) and first_on(best, 12) == :of_day(12, 0)
  for turn in [1, 3] { add_sale(edit best, :of_day(11, turn), 3) }
  expect first_on(best, 11) == :of_day(11, 4)
  add_sale(edit best, :of_day(11, 4), 3)
  expect first_on(best, 11) == :of_day(11, 0)
}

test "the customers come in turn, and order 10 and each day's last lead on to a day" {
  best = after_sales([(:of_day(0, 0), 3), (:of_day(6, 0), 3), (:of_day(6, 1), 3), (:of_ten(9), 3)])
  expect next_after(best, :of_ten(8), 6) == :of_ten(9)
  expect next_after(best, :of_ten(9), 6) == :of_day(6, 2)
  expect next_after(best, :of_day(6, 0), 40) == :of_day(6, 1)
  expect next_after(best, :of_day(6, 3), 40) == :of_day(6, 4)
  expect next_after(best, :of_day(5, 4), 40) == :of_day(6, 2)
  expect next_after(best, :of_day(364, 4), 40) == :of_day(0, 1)
}
