fn after(seconds: Int, left: Load, right: Load) -> Balance {
  var balance = Balance.new()
  for _ in 0..seconds * 60 { balance.step([left, right], 1.0 / 60.0) }
  balance
}

test "the heavier pan sinks, even by a single carat" (carats: u16) {
  (light, heavy) = (Load { carats }, Load { carats: Int(carats) + 1 })
  expect after(6, light, heavy).angle > 0.002
  expect after(6, heavy, light).angle < -0.002

  balance = after(6, Load {}, heavy)
  expect balance.pan_pose(:right).at.y > balance.pan_pose(:left).at.y
}

test "a load that's off center tilts its pan and rocks the beam, but equal weights end up level" {
  (even, lopsided) = (Load { carats: 400 }, Load { carats: 400, moment: 400 * 60 })
  expect abs(after(1, even, lopsided).angle) > 0.002

  settled = after(12, even, lopsided)
  expect abs(settled.angle) < 0.0001
    and abs(settled.spin) < 0.01
    and abs(settled.pans[1].swing_speed) < 0.05
  pan = settled.pan_pose(:right)
  expect pan.to_stage(vec2(100, 0)).y > pan.to_stage(vec2(-100, 0)).y + 10
}

test "the beam is latched while a pan is away, and the pan finds its way back" {
  var balance = Balance.new()
  balance.carry(:right, Pose { at: vec2(1100, 300), angle: 1 })
  for _ in 0..60 { balance.step([Load { carats: 800 }, Load {}], 1.0 / 60.0) }
  expect balance.angle == 0 and not balance.has_both_pans()

  for _ in 0..60 { balance.bring_back(:right, 1.0 / 60.0) }
  expect balance.has_both_pans()
}
