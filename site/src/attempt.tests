import ./levels { Level }
import ./world { Heap }

// Few specks and a quick arm let a short test cover many swings.
fn small_setup(level: Level) -> Setup {
  setup = level.design().setup
  Setup { ..setup, heaps: setup.heaps.map(heap => Heap { ..heap, count: 4 }), swing_ticks: 150 }
}

test "a replay is the same as its round at every tick, whatever the button does" (
  level: Level,
  waited: u8,
  lengths: [u8; 8],
) {
  setup = small_setup(level)
  var played = Attempt(setup, :person), rounds = List<Round>()
  for turn, length in [3 * Int(waited)] + lengths.map(length => Int(length) + 1) {
    for _ in 0..length {
      rounds.push(played.round)
      played.tick(turn % 2 == 1)
    }
  }

  var replay = Attempt(setup, :replay(played.recording))
  for round in rounds[3 * Int(waited) / 150 * 150..] {
    expect replay.round == round
    replay.tick(round.ticks() % 7 == 0)
  }
}
