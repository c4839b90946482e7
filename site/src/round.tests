import ./hearth { Dish }
import ./world { Heap }

const setup = Setup {
  heaps: [
    Heap { kind: :ash, count: 5, radius: 80.0 },
    Heap { kind: :glitter, count: 3, radius: 80.0 },
  ],
  dishes: [Dish { kind: :ash, x: 305.0, radius: 80.0 }],
}

fn run(edit round: Round, is_heating: Bool, ticks: Int) {
  for _ in 0..ticks { round.tick(is_heating) }
}

test "swings count from the first press to the last speck, and glitter in the ash dish is stray" {
  var round = Round(setup)
  run(edit round, false, 2 * 840 + 250)
  expect round.swings == 0
  run(edit round, true, 520)
  expect round.swings == 1 and not round.is_finished()
  run(edit round, false, 3000)
  expect round.is_finished()
  expect round.score() == Score { total: 8, sorted: 5, strays: 3, dropped: 0, swings: 2 }
  expect round.world.share_in(setup.dishes[0]) == 1.0
}

test "letting go early drops the glitter, while the ash rides on to its dish" {
  var round = Round(setup)
  run(edit round, false, 220)
  run(edit round, true, 220)
  run(edit round, false, 390)
  expect round.score() == Score { total: 8, sorted: 5, strays: 0, dropped: 3, swings: 1 }
}

test "the history has the crystal's last six seconds, oldest first" {
  var round = Round(setup), crystal = Crystal(), samples = List<Crystal>()
  for sample in 0..8 * 60 {
    is_heating = sample % 150 < 50
    run(edit round, is_heating, 4)
    for _ in 0..4 { crystal.tick(is_heating) }
    samples.push(crystal)
  }

  expect round.history == samples[2 * 60..]
}
