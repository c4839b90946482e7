// One try at clearing a hearth.
import ./crystal { Crystal, room_temperature }
import ./score { Score }
import ./world { Setup, World, is_lawful_tick, lifts_within_reach, reversal_drops_load }

// The history has the crystal's last six seconds, oldest first.
pub const history_size = 360
const ticks_per_sample = 4

pub type Round {
  pub readonly world: World,
  pub readonly swings: Size = 0,
  pub readonly history: List<Crystal> = List.filled(history_size, Crystal()),
}
  // No work is done before the swings are counted: the crystal is cold, and no speck has been
  // lifted.
  claim if @swings == 0 {
    @world.crystal.temperature == room_temperature
      and @world.crystal.charge == 0
      and every speck in @world.specks { speck.place is :hearth }
  }

// Only the arm moves before the first press, so a round can begin with some ticks already gone.
pub fn Round.new(setup: Setup, ticks: Size = 0) -> Round {
  claim identical(result.world.setup, setup) and result.ticks() == ticks
  claim every speck in result.world.specks { speck.place is :hearth and not speck.was_dropped }
  claim result.world.crystal.charge == 0 and result.swings == 0

  Round { world: World(setup, ticks: ticks) }
}

pub fn Round.ticks(self) -> Int { @world.arm.ticks }

pub fn Round.is_finished(self) -> Bool {
  claim result == every speck in @world.specks { speck.place is :dish(_) }

  @world.specks.all(speck => speck.place is :dish(_))
}

// Swings are counted from the first press until the last speck lands, so watching first is free.
pub fn Round.tick(edit self, is_heating: Bool) {
  claim is_lawful_tick(old @world, @world, is_heating)
  claim reversal_drops_load(old @world, @world)
  claim lifts_within_reach(old @world, @world)

  // The first press begins a swing, and so does each later turn of the arm until the round is over.
  spec begun = if is_heating { max(old @swings, 1) } else { old @swings }
  spec is_at_end = (old @world.arm.ticks + 1) % old @world.setup.swing_ticks == 0
  claim @swings == if begun > 0 and is_at_end and not @is_finished() { begun + 1 } else { begun }

  // The clock runs on behind the card, but can't change a score whose stars have been saved.
  claim if old @is_finished() and old @swings > 0 { @score() == old @score() }

  if @swings == 0 and is_heating { @swings = 1 }
  @world.tick(is_heating)
  if @swings > 0 and @world.arm.is_turning() and not @is_finished() { @swings += 1 }
  if @world.arm.ticks % ticks_per_sample == 0 {
    _ = @history.remove(0)
    @history.push(@world.crystal)
  }
}

pub fn Round.score(self) -> Score {
  claim result.total == @world.specks.size and result.swings == @swings
  claim result.sorted == @world.specks.count(it => it.place is :dish(dish) and dish.kind == it.kind)
  claim result.sorted + result.strays == @world.specks.count(speck => speck.place is :dish(_))
  claim result.dropped == @world.specks.count(speck => speck.was_dropped)

  // The page ends a round by its score, and mustn't do so while a speck is still out.
  claim result.is_finished() == every speck in @world.specks { speck.place is :dish(_) }

  specks = @world.specks
  Score {
    total: specks.size,
    sorted: specks.count(speck => speck.is_sorted()),
    strays: specks.count(speck => speck.is_stray()),
    dropped: specks.count(speck => speck.was_dropped),
    swings: @swings,
  }
}
