const perfect = Score { total: 48, sorted: 48, strays: 0, dropped: 0, swings: 10 }

test "each star has its own limit" {
  expect perfect.stars(10) == 3
  expect not perfect.earns(:swift, 9) and perfect.stars(9) == 2
  expect Score { ..perfect, sorted: 47, strays: 1, dropped: 7 }.earns(:clean, 10)
  expect not Score { ..perfect, sorted: 46, strays: 2, dropped: 7 }.earns(:clean, 10)
}

test "39 of 48 is a pass, and 38 earns nothing however quick it was" {
  expect Score { ..perfect, sorted: 39, strays: 9 }.stars(10) == 2
  expect Score { ..perfect, sorted: 38, strays: 10 }.stars(10) == 0
}

test "an unfinished round has no stars" { expect Score { ..perfect, sorted: 47 }.stars(10) == 0 }

test "a round is lost at the tenth stray of 48" {
  expect Score { ..perfect, sorted: 0, strays: 9 }.can_still_pass()
  expect not Score { ..perfect, sorted: 0, strays: 10 }.can_still_pass()
}
