fn run(edit crystal: Crystal, is_heating: Bool, time: Duration) {
  for _ in 0..time.ms() * ticks_per_second / 1000 { crystal.tick(is_heating) }
}

// These figures come from solving the two differential equations by hand.
test "a press of 1.2 seconds warms a cold crystal to 65 degrees and 100 points" {
  var crystal = Crystal()
  run(edit crystal, true, 1200ms)
  expect crystal.temperature / degree == 65
  expect (crystal.charge - 100 * point).abs() < point
}

test "a crystal that's kept hot loses all its charge" {
  var crystal = Crystal()
  run(edit crystal, true, 30s)
  expect crystal.temperature == 120 * degree and crystal.charge == 0
}

test "cooling reverses the charge, which then leaks away too" {
  var crystal = Crystal()
  run(edit crystal, true, 30s)
  run(edit crystal, false, 1450ms)
  expect (crystal.charge + 76 * point).abs() < point
  run(edit crystal, false, 40s)
  expect crystal == Crystal()
}
