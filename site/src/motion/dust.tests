import ../rules/spices { Spice }

fn dust_from(spice: Spice) -> Dust {
  var dust = Dust.new()
  dust.step(
    List.filled(60, Landing {
      vessel: :counter,
      spice,
      at: vec2(500, 600),
      momentum: vec2(0, 500),
    }),
    0.1,
  )
  dust
}

test "only powder raises dust, which drifts up and is soon gone" {
  expect dust_from(:peppercorn).puffs.is_empty()

  var dust = dust_from(:turmeric)
  for _ in 0..10 { dust.step([], 0.1) }
  expect dust.puffs.size == 10 and dust.puffs.all(puff => puff.at.y < 600)

  for _ in 0..10 { dust.step([], 0.1) }
  expect dust.puffs.is_empty()
}
