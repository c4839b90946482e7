import ./levels { Level }
import ./world { Heap }

// Few specks and a quick arm let a short test cover many swings.
fn small_setup(level: Level) -> Setup {
  setup = level.design().setup
  Setup { ..setup, heaps: setup.heaps.map(heap => Heap { ..heap, count: 4 }), swing_ticks: 150 }
}

test "a replay is the same as its round at every tick, whatever the button does" (
  level: Level,
  waited: u8,
  lengths: [u8; 8],
) {
  setup = small_setup(level)
  var played = Attempt(setup, :person), rounds = List<Round>()
  for turn, length in [3 * Int(waited)] + lengths.map(length => Int(length) + 1) {
    for _ in 0..length {
      rounds.push(played.round)
      played.tick(turn % 2 == 1)
    }
  }

  var replay = Attempt(setup, :replay(played.recording))
  for round in rounds[3 * Int(waited) / 150 * 150..] {
    expect replay.round == round
    replay.tick(round.ticks() % 7 == 0)
  }
}

type Step = heat(u8) | cool(u8) | back
type Steps = List<Step> where it.size <= 40

// The model is a plain list of each tick's heat, which is played from the very start.
fn follow(setup: Setup, steps: [Step]) -> Attempt {
  var attempt = Attempt(setup, :person), heats = List<Bool>(), is_practice = false
  for step in steps {
    match step {
      :heat(ticks) | :cool(ticks) => for _ in 0..ticks {
        attempt.tick(step is :heat(_))
        heats.push(step is :heat(_))
      }
      :back => {
        expect attempt.can_go_back() == (heats.has(true) and not attempt.round.is_finished())
        if not attempt.can_go_back() { continue }
        attempt.go_back()
        first_swing = (heats.find(true) else panic("there was a press")) / 150
        swing = max(heats.size / 150 - 1, first_swing)
        heats.truncate(150 * swing)
        is_practice = swing > first_swing
      }
    }

    var straight = Attempt(setup, :person)
    for is_on in heats { straight.tick(is_on) }
    expect attempt.round == straight.round and attempt.recording == straight.recording
    expect attempt.is_practice == is_practice
  }

  attempt
}

test "going back leaves the round that the remaining presses give" (level: Level, steps: Steps) {
  _ = follow(small_setup(level), steps)
}

test "it does so at every swing of a long round, back to a fresh one that can be played again" {
  var steps: List<Step> = [:cool(250), :cool(250)]
  for _ in 0..2 {
    for _ in 0..12 { steps.extend([Step.cool(233), :heat(20)]) }
    steps.grow_by(22, :back)
  }

  last = follow(small_setup(:heavy_gold), steps)
  expect last.round.ticks() == 750 and last.round.swings == 0 and not last.is_practice
}
