const fresh = Score { total: 80, sorted: 0, strays: 0, dropped: 0, swings: 0 }

fn pitches(before: Score, after: Score) -> List<Int> {
  landing_notes(before, after).map(note => note.pitch)
}

test "the last speck chimes at the top of the scale, and a slip is a low thud" {
  expect pitches(fresh, Score { ..fresh, sorted: 80 }) == [24]
  expect pitches(fresh, Score { ..fresh, sorted: 3, strays: 3 }) == [0, -20]
}

test "starting over is silent" {
  expect pitches(Score { ..fresh, sorted: 9, dropped: 4 }, fresh) == []
}

expect fanfare(0) == [] and fanfare(3)[0].frequency() == 880.0
