import ../tests/helpers/audit { agrees_with_ledger }
import ./balance { Balance }
import ./vessels { counter_middle, jar_stand }

fn holds(lip: Vec2) -> [Hold; vessel_count] {
  [
    Hold { pose: Pose { at: counter_middle } },
    Hold { pose: Pose { at: jar_stand } },
    Hold { pose: Balance.new().pan_pose(:left) },
    Hold { pose: Balance.new().pan_pose(:right) },
    Hold { pose: Pose.holding(scoop_lip, lip, -0.3), is_open: false },
  ]
}

fn run(edit grains: Grains, lip: Vec2, ticks: Int) {
  for _ in 0..ticks { _ = grains.step(holds(lip), 1.0 / 60.0) }
}

// Pours 300 carats from this place on the stage, and waits for them to settle.
fn poured_from(lip: Vec2, spice: Spice) -> Grains {
  var grains = Grains.new(holds(lip), 1)
  grains.scoop_from_sack(spice, 300 / spice.carats)
  while grains.pour() is not none { run(edit grains, lip, 1) }
  run(edit grains, lip, 200)
  grains
}

test "a gentle pour lands in whatever is under the scoop" {
  spice = each(Spice.all)
  (lip, vessel) = each(
    (vec2(365, 430), Vessel.left_pan),
    (vec2(1110, 400), Vessel.jar),
    (vec2(590, 600), Vessel.counter),
  )
  grains = poured_from(lip, spice)
  expect grains.load(vessel) == 300 and agrees_with_ledger(grains)
}

test "peppercorns that are dropped from high up bounce out of the pan, and turmeric doesn't" {
  corns = poured_from(vec2(400, 60), :peppercorn)
  expect corns.load(:counter) > 0 and agrees_with_ledger(corns)
  expect poured_from(vec2(400, 60), :turmeric).load(:left_pan) == 300
}

test "grains that are poured over the wrong sack find their own" {
  grains = poured_from(vec2(900, 730), :peppercorn)
  expect grains.ledger.load(:sack) == 24_000 and agrees_with_ledger(grains)
}

test "sweeping sends a heap back to the sacks" {
  var grains = poured_from(vec2(590, 600), :chili)
  grains.sweep(:counter)
  expect grains.ledger.load(:air) == 300 and agrees_with_ledger(grains)

  run(edit grains, vec2(590, 600), 120)
  expect grains.ledger.load(:sack) == 24_000 and agrees_with_ledger(grains)
}

test "a full jar overflows onto the counter" {
  lip = vec2(1110, 400)
  var grains = Grains.new(holds(lip), 1)
  grains.scoop_from_sack(:star_anise, 130)
  while grains.pour() is not none { run(edit grains, lip, 4) }
  run(edit grains, lip, 120)
  expect grains.load(:jar) > 1500 and grains.load(:counter) > 0 and agrees_with_ledger(grains)
}
