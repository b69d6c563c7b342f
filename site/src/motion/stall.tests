import ../rules/spices { Spice }

fn run(edit stall: Stall, seconds: Int) {
  for _ in 0..seconds * 60 { _ = stall.step(1.0 / 60.0) }
}

fn let_fall(edit stall: Stall, spice: Spice, count: Size) {
  stall.grains.hold_scoop(Hold { pose: Pose.holding(scoop_lip, vec2(835, 400), 0), is_open: false })
  stall.grains.scoop_from_sack(spice, count)
  _ = stall.step(0)
  while stall.grains.pour() is not none { _ = stall.step(1.0 / 60.0) }
}

fn pour_into_right_pan(edit stall: Stall, spice: Spice, count: Size) {
  let_fall(edit stall, spice, count)
  run(edit stall, 8)
}

test "twenty stars balance the 400, and nineteen or twenty-one don't" {
  var stall = Stall.new(Brass.all, 1)
  stall.move_weight(:medium, :pan(:left))
  pour_into_right_pan(edit stall, :star_anise, 19)
  expect stall.balance.angle < -0.04

  pour_into_right_pan(edit stall, :star_anise, 1)
  expect abs(stall.balance.angle) < 0.001 and stall.load(:right) == 400

  pour_into_right_pan(edit stall, :star_anise, 1)
  expect stall.balance.angle > 0.04
}

test "a weight is found where it stands, and goes down with its pan" {
  var stall = Stall.new([:medium], 1)
  expect stall.weight_at(vec2(88, 650)) == :medium
  expect stall.weight_at(vec2(158, 650)) is none

  stall.move_weight(:medium, :pan(:right))
  run(edit stall, 5)
  expect stall.weight_at(vec2(88, 650)) is none
  expect stall.weight_at(stall.balance.pan_pose(:right).to_stage(vec2(-56, -30))) == :medium
}

// The jewel's brightness at each step, while the beam swings and settles.
fn watch_jewel(edit stall: Stall) -> List<F32> {
  var seen = List<F32>()
  for _ in 0..12 * 60 {
    _ = stall.step(1.0 / 60.0)
    if stall.falling() == 0 { seen.push(stall.jewel()) }
  }

  seen
}

test "the jewel stays dark when the pans are even a carat out, however the beam swings" {
  (brass, excess) = (each(Brass.all), each(-3, -1, 1, 2))
  var stall = Stall.new(Brass.all, 1)
  stall.move_weight(brass, :pan(:left))
  let_fall(edit stall, :turmeric, brass.carats + excess)
  expect watch_jewel(edit stall).max() == 0.0
  expect stall.lack(:right) == -excess
}

test "the jewel comes fully on when the pans agree, and goes out when a pan is lifted" {
  brass = each(Brass.all)
  var stall = Stall.new(Brass.all, 1)
  expect stall.jewel() == 0

  stall.move_weight(brass, :pan(:left))
  let_fall(edit stall, :turmeric, brass.carats)
  expect watch_jewel(edit stall)[6 * 60..].all(brightness => brightness == 1)

  stall.balance.carry(:right, stall.balance.pan_pose(:right))
  expect stall.jewel() == 0
}
