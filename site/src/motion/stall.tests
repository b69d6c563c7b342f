fn run(edit stall: Stall, seconds: Int) {
  for _ in 0..seconds * 60 { _ = stall.step(1.0 / 60.0) }
}

fn pour_into_right_pan(edit stall: Stall, stars: Size) {
  stall.scoop.pose = Pose.holding(scoop_lip, vec2(835, 400), 0)
  stall.grains.scoop_from_sack(:star_anise, stars)
  _ = stall.step(0)
  while stall.grains.pour() is not none { _ = stall.step(1.0 / 60.0) }
  run(edit stall, 8)
}

test "twenty stars balance the 400, and nineteen or twenty-one don't" {
  var stall = Stall.new(Brass.all, 1)
  stall.move_weight(:medium, :pan(:left))
  pour_into_right_pan(edit stall, 19)
  expect stall.balance.angle < -0.04

  pour_into_right_pan(edit stall, 1)
  expect abs(stall.balance.angle) < 0.001 and stall.load(:right) == 400

  pour_into_right_pan(edit stall, 1)
  expect stall.balance.angle > 0.04
}

test "a weight is found where it stands, and goes down with its pan" {
  var stall = Stall.new([:medium], 1)
  expect stall.weight_at(vec2(88, 650)) == :medium
  expect stall.weight_at(vec2(158, 650)) is none

  stall.move_weight(:medium, :pan(:right))
  run(edit stall, 5)
  expect stall.weight_at(vec2(88, 650)) is none
  expect stall.weight_at(stall.balance.pan_pose(:right).to_stage(vec2(-56, -30))) == :medium
}
