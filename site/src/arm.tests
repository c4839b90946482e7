fn tip_at(ticks: Int) -> (F64, F64) {
  tip = Arm { swing_ticks: 800, ticks }.tip()
  (tip.x.round(), tip.y.round())
}

test "the arm swings from left to right and back, and is lowest in the middle" {
  expect tip_at(0) == (-321.0, 414.0)
  expect tip_at(400) == (0.0, 534.0)
  expect tip_at(800) == (321.0, 414.0)
  expect tip_at(1600) == tip_at(0)
}

test "a point on the crystal turns with the arm" {
  tip = Arm { swing_ticks: 800 }.tip()
  expect (beside_tip(tip, Vector { y: -arm_length }) - pivot).length() < 0.001
  side = beside_tip(tip, Vector { x: 10.0 }) - tip
  expect (side.x.round(), side.y.round()) == (8.0, 7.0)
}
