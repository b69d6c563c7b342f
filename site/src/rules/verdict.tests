// Judges a jar of these numbers of grains, for a customer who wants 400 carats each of peppercorns
// and turmeric.
fn judge_grains(peppercorns: Size, turmeric: Size, mustard: Size) -> Verdict {
  var ledger = Ledger.new()
  for (spice, count) in [
    (Spice.peppercorn, peppercorns),
    (Spice.turmeric, turmeric),
    (Spice.mustard, mustard),
  ] {
    for id in ledger.find_in_sack(spice, count) { ledger.move(id, :jar) }
  }

  judge(Blend { carats: [400, 400, 0, 0, 0, 0] }, ledger)
}

test judge_grains {
  80, 400, 0 => :exact
  80, 399, 0 => :fair
  76, 420, 0 => :fair
  75, 400, 0 => :refused
  80, 421, 0 => :refused
  80, 400, 2 => :fair
  80, 400, 3 => :refused
  60, 500, 0 => :refused
  0, 0, 0    => :refused
}

test "grains that are anywhere but in the jar count for nothing" {
  var ledger = Ledger.new()
  for id in ledger.find_in_sack(:turmeric, 400) { ledger.move(id, :left_pan) }
  expect judge(Blend { carats: [0, 400, 0, 0, 0, 0] }, ledger) == :refused
}
