// A round together with its past: who is playing it, when the heat was on, and how to get back.
import ./recording { Recording }
import ./round { Round }
import ./routine { Press, Routine }
import ./world { Setup }

// Going back plays forward from the last checkpoint. More of them would take more memory, and
// fewer would take more time.
const swings_per_checkpoint = 8

pub type Player = person | demonstration(Routine) | replay(Recording)

pub type Attempt {
  pub readonly player: Player,
  pub readonly round: Round,
  pub readonly recording: Recording = Recording(),
  pub readonly is_practice: Bool = false,
  // Copies of the round, oldest first. They begin at the start of the swing with the first press.
  checkpoints: List<Frozen<Round>> = [],
}
  claim @recording.ends_by(@round.ticks())

pub fn Attempt.new(setup: Setup, player: Player) -> Attempt {
  ticks = if player is :replay(recording) { recording.start(setup.swing_ticks) } else { 0 }
  Attempt { player, round: Round(setup, ticks: ticks) }
}

pub fn Attempt.is_heating(self, is_button_on: Bool) -> Bool {
  match @player {
    :person => is_button_on
    :demonstration(routine) => routine.is_pressing(@round.world)
    :replay(recording) => recording.is_on(@round.ticks())
  }
}

pub fn Attempt.tick(edit self, is_button_on: Bool) {
  if @round.world.arm.is_turning() and @is_in_play() {
    if @round.swings == 0 { @checkpoints.clear() }
    if @round.swings % swings_per_checkpoint == 0 { @checkpoints.push(Frozen.of(@round)) }
  }

  is_heating = @is_heating(is_button_on)
  if is_heating { @recording.add(@round.ticks()) }
  @round.tick(is_heating)
}

fn Attempt.is_in_play(self) -> Bool { @player is :person and not @round.is_finished() }

pub fn Attempt.can_go_back(self) -> Bool { @is_in_play() and @round.swings > 0 }

// Returns to the start of the swing before this one, but no further than the first press's swing.
pub fn Attempt.go_back(edit self) {
  require @can_go_back()

  swing_ticks = @round.world.setup.swing_ticks
  target = max((@round.ticks() / swing_ticks - 1) * swing_ticks, @checkpoints[0].ticks())
  @recording.forget_from(target)
  @checkpoints.retain(checkpoint => checkpoint.ticks() <= target)
  @round = @checkpoints[@checkpoints.size - 1].value
  while @round.ticks() < target { @round.tick(@recording.is_on(@round.ticks())) }
  @is_practice = @round.swings > 0
}

pub fn Attempt.marks(self) -> List<Press> { @recording.marks(@round.world.arm) }

pub fn Attempt.stars(self, par: Int) -> Int {
  if @player is :person and not @is_practice { @round.score().stars(par) } else { 0 }
}
