test "a stretch that runs on covers the end of a trip and the start of the next" {
  stretch = Stretch { from: 1.75, to: 2.25 }
  expect [0.0, 0.25, 1.0, 1.5, 1.75].filter(phase => stretch.covers(phase)) == [0.0, 1.75]
}
