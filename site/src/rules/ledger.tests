test "the stall opens with the whole supply of each spice in its sack" {
  ledger = Ledger.new()
  expect Spice.all.all(spice => ledger.blend_in(:sack).of(spice) == 4000)
  expect ledger.load(:sack) == 24_000 and ledger.total() == 24_000
  expect ledger.grains.count(grain => grain.spice == :star_anise) == 200
}

test "a grain takes its weight with it" {
  var ledger = Ledger.new()
  for id in ledger.find_in_sack(:star_anise, 3) { ledger.move(id, :left_pan) }
  corns = ledger.find_in_sack(:peppercorn, 2)
  for id in corns { ledger.move(id, :left_pan) }
  ledger.move(corns[0], :jar)

  expect ledger.load(:left_pan) == 65 and ledger.load(:jar) == 5
  expect ledger.blend_in(:left_pan).carats == [5, 0, 60, 0, 0, 0]
  expect ledger.total() == 24_000
}

test "a grain that has left its sack isn't found there again" {
  var ledger = Ledger.new()
  for id in ledger.find_in_sack(:star_anise, 199) { ledger.move(id, :counter) }
  expect ledger.find_in_sack(:star_anise, 10).size == 1
}
