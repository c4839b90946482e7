fn record(heats: [Bool]) -> Recording {
  var recording = Recording()
  for tick, is_on in heats {
    if is_on { recording.add(tick) }
  }

  recording
}

// A swing of four ticks makes for many trips, and for phases that are exact.
test "a point is marked if the heat was on when the arm last passed it" (heats: List<Bool>) {
  var expected = [false; 8]
  for tick, is_on in heats { expected[tick % 8] = is_on }

  marks = record(heats).recent_heat(Arm { swing_ticks: 4, ticks: heats.size })
  for point in 0..8 {
    phase = F64(point) / 4.0
    expect marks.any(it => it.from <= phase < it.to or phase + 2.0 < it.to) == expected[point]
  }
}

test "a press takes one span, however long it is" {
  expect record([false, true, true, true, false, true]).spans
    == [Span { from: 1, to: 4 }, Span { from: 5, to: 6 }]
}
