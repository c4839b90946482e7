// A round together with its past: who is playing it, when the heat was on, and how to get back.
import ./recording { Recording, has_first_press }
import ./round { Round }
import ./routine { Routine }
import ./stretch { Stretch }
import ./world { Setup }

// Going back plays forward from the last checkpoint. More of them would take more memory, and
// fewer would take more time.
const swings_per_checkpoint = 8

pub type Player = person | demonstration(Routine) | replay(Recording)

pub type Attempt {
  pub readonly player: Player,
  pub readonly round: Round,
  pub readonly recording: Recording = Recording(),
  pub readonly is_practice: Bool = false,
  // Copies of the round, oldest first. They begin at the start of the swing with the first press.
  checkpoints: List<Frozen<Round>> = [],
}
  claim @recording.ends_by(@round.ticks())
  // The round is always just what its recorded presses give, played straight through.
  claim follows_from(@round, @round.world.setup, @player, @recording)
  claim every saved in @checkpoints {
    saved.ticks() <= @round.ticks()
      and follows_from(saved.value, @round.world.setup, @player, @recording)
  }
  claim (@round.swings == 0) == @recording.spans.is_empty()
  // While there may be any going back, the first checkpoint is where it has to stop.
  claim if @player is :person and any speck in @round.world.specks { speck.place is not :dish(_) } {
    swing_ticks = @round.world.setup.swing_ticks
    if @round.swings > 0 {
      @checkpoints.size > 0 and @checkpoints[0].ticks() == @recording.start(swing_ticks)
    } else if @round.ticks() % swing_ticks != 0 {
      @checkpoints.size > 0
        and @checkpoints[0].ticks() == @round.ticks() / swing_ticks * swing_ticks
    }
  }

fn opening(setup: Setup, player: Player) -> Round {
  ticks = if player is :replay(recording) { recording.start(setup.swing_ticks) } else { 0 }
  Round(setup, ticks: ticks)
}

pub fn Attempt.new(setup: Setup, player: Player) -> Attempt {
  claim identical(result.player, player) and identical(result.round.world.setup, setup)
  claim result.round.swings == 0 and not result.is_practice
  claim result.round.ticks()
    == if player is :replay(shown) { shown.start(setup.swing_ticks) } else { 0 }

  Attempt { player, round: opening(setup, player) }
}

pub fn Attempt.is_heating(self, is_button_on: Bool) -> Bool {
  match @player {
    :person => is_button_on
    :demonstration(routine) => routine.is_pressing(@round.world)
    :replay(recording) => recording.is_on(@round.ticks())
  }
}

pub fn Attempt.tick(edit self, is_button_on: Bool) {
  claim is_same_game(old self, self) and @is_practice == old @is_practice

  // The heat that's recorded is the button's, or in a replay the one that was recorded before.
  spec now = old @round.ticks()
  claim @round.ticks() == now + 1
  claim every tick in 0..now { @recording.covers(tick) == (old @recording).covers(tick) }
  claim if @player is :person { @recording.covers(now) == is_button_on }
  claim if @player is :replay(shown) { @recording.covers(now) == shown.covers(now) }

  if @round.world.arm.is_turning() and @is_in_play() {
    if @round.swings == 0 { @checkpoints.clear() }
    if @round.swings % swings_per_checkpoint == 0 { @checkpoints.push(Frozen.of(@round)) }
  }

  is_heating = @is_heating(is_button_on)
  if is_heating { @recording.add(@round.ticks()) }
  proof still_follows(@round, @round.world.setup, @player, old @recording, @recording)
  prove every saved in @checkpoints {
    follows_from(saved.value, @round.world.setup, @player, @recording)
  }

  @round.tick(is_heating)
}

fn Attempt.is_in_play(self) -> Bool { @player is :person and not @round.is_finished() }

pub fn Attempt.can_go_back(self) -> Bool {
  spec has_landed = every speck in @round.world.specks { speck.place is :dish(_) }
  claim result == (@player is :person and not @recording.spans.is_empty() and not has_landed)

  @is_in_play() and @round.swings > 0
}

// Returns to the start of the swing before this one, but no further than the first press's swing.
pub fn Attempt.go_back(edit self) {
  require @can_go_back()
  claim is_same_game(old self, self)

  spec swing = old @round.world.setup.swing_ticks
  spec earliest = (old @recording).start(swing)
  claim @round.ticks() == max(old @round.ticks() - old @round.ticks() % swing - swing, earliest)
  claim every tick: Int {
    @recording.covers(tick) == (tick < @round.ticks() and (old @recording).covers(tick))
  }

  claim @is_practice == (@round.ticks() > earliest)

  // Nobody keeps any of their work and still plays for stars.
  claim @is_practice
    or (@round.world.crystal.charge == 0
      and every speck in @round.world.specks { speck.place is :hearth })

  swing_ticks = @round.world.setup.swing_ticks
  target = max((@round.ticks() / swing_ticks - 1) * swing_ticks, @checkpoints[0].ticks())
  @recording.forget_from(target)
  @checkpoints.retain(checkpoint => checkpoint.ticks() <= target)
  prove every saved in @checkpoints {
    follows_from(saved.value, @round.world.setup, @player, @recording)
  } by {
    still_follows(saved.value, @round.world.setup, @player, old @recording, @recording)
  }

  @round = @checkpoints[@checkpoints.size - 1].value
  while @round.ticks() < target {
    invariant follows_from(@round, old @round.world.setup, @player, @recording)

    @round.tick(@recording.is_on(@round.ticks()))
  }

  // The first press survives unless this is the start of its swing.
  proof has_first_press(@recording)
  prove if target > earliest { @recording.covers(old @recording.spans[0].from) }
  prove @round.ticks() == target and target % swing_ticks == 0
  prove @checkpoints[0].ticks() == earliest
  prove if @round.swings > 0 { @recording.start(swing_ticks) == earliest }
  @is_practice = @round.swings > 0
}

pub fn Attempt.recent_heat(self) -> List<Stretch> { @recording.recent_heat(@round.world.arm) }

pub fn Attempt.stars(self, par: Int) -> Int {
  claim if @is_practice or @player is :demonstration(_) | :replay(_) {
    result == 0
  } else {
    result == @round.score().stars(par)
  }

  if @player is :person and not @is_practice { @round.score().stars(par) } else { 0 }
}

// The rest is only for the claims. To a proof, these two are none if the call doesn't return.
fn opened(setup: Setup, player: Player) -> Round? { opening(setup, player) }

fn ticked(round: Round, is_heating: Bool) -> Round? {
  var next = round
  next.tick(is_heating)
  next
}

// The round after this many ticks of the recorded presses.
spec fn played(start: Round, recording: Recording, ticks: Int) -> Round? {
  if ticks <= 0 { return start }
  ticked(try played(start, recording, ticks - 1), recording.covers(start.ticks() + ticks - 1))
}

spec fn follows_from(round: Round, setup: Setup, player: Player, recording: Recording) -> Bool {
  identical(round.world.setup, setup)
    and (round.swings > 0) == (any tick in 0..round.ticks() { recording.covers(tick) })
    and opened(setup, player) is some(start)
    and start.ticks() <= round.ticks()
    and identical(played(start, recording, round.ticks() - start.ticks()), some(round))
}

spec fn is_same_game(before: Attempt, after: Attempt) -> Bool {
  identical(after.player, before.player)
    and identical(after.round.world.setup, before.round.world.setup)
}

// A round doesn't depend on the presses that come after it.
proof fn still_follows(
  round: Round,
  setup: Setup,
  player: Player,
  one: Recording,
  other: Recording,
) {
  require follows_from(round, setup, player, one)
  require every tick: Int {
    tick >= round.ticks() or one.covers(tick) == other.covers(tick)
  }

  claim follows_from(round, setup, player, other)
}
