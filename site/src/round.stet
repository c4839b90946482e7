// One try at clearing a hearth.
import ./crystal { Crystal }
import ./score { Score }
import ./world { Setup, World, is_lawful_tick }

// The history has the crystal's last six seconds, oldest first.
pub const history_size = 360
const ticks_per_sample = 4

pub type Round {
  pub readonly world: World,
  pub readonly swings: Int = 0,
  pub readonly history: List<Crystal> = List.filled(history_size, Crystal()),
}

pub fn Round.new(setup: Setup) -> Round {
  claim identical(result.world.setup, setup)
  claim every speck in result.world.specks { speck.place is :hearth and not speck.was_dropped }
  claim result.world.crystal.charge == 0 and result.swings == 0

  Round { world: World(setup) }
}

pub fn Round.is_finished(self) -> Bool { @world.specks.all(speck => speck.place is :dish(_)) }

// Swings are counted from the first press until the last speck lands, so watching first is free.
pub fn Round.tick(edit self, is_heating: Bool) {
  claim is_lawful_tick(old @world, @world, is_heating)

  // The charge can't jump across zero with a load: when it changes sign, nothing is clinging.
  claim if (old @world.crystal.charge < 0) != (@world.crystal.charge < 0) {
    every speck in @world.specks { speck.place is not :crystal }
  }

  if @swings == 0 and is_heating { @swings = 1 }
  @world.tick(is_heating)
  if @swings > 0 and @world.arm.is_turning() and not @is_finished() { @swings += 1 }
  if @world.arm.ticks % ticks_per_sample == 0 {
    _ = @history.remove(0)
    @history.push(@world.crystal)
  }
}

pub fn Round.score(self) -> Score {
  specks = @world.specks
  Score {
    total: specks.size,
    sorted: specks.count(speck => speck.is_sorted()),
    strays: specks.count(speck => speck.is_stray()),
    dropped: specks.count(speck => speck.was_dropped),
    swings: @swings,
  }
}
