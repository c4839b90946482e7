// A round together with its past: who is playing it, and when the heat was on.
import ./recording { Recording }
import ./round { Round }
import ./routine { Press, Routine }
import ./world { Setup }

pub type Player = person | demonstration(Routine) | replay(Recording)

pub type Attempt {
  pub readonly player: Player,
  pub readonly round: Round,
  pub readonly recording: Recording = Recording(),
}
  claim @recording.ends_by(@round.ticks())

pub fn Attempt.new(setup: Setup, player: Player) -> Attempt {
  ticks = if player is :replay(recording) { recording.start(setup.swing_ticks) } else { 0 }
  Attempt { player, round: Round(setup, ticks: ticks) }
}

pub fn Attempt.is_heating(self, is_button_on: Bool) -> Bool {
  match @player {
    :person => is_button_on
    :demonstration(routine) => routine.is_pressing(@round.world)
    :replay(recording) => recording.is_on(@round.ticks())
  }
}

pub fn Attempt.tick(edit self, is_button_on: Bool) {
  is_heating = @is_heating(is_button_on)
  if is_heating { @recording.add(@round.ticks()) }
  @round.tick(is_heating)
}

pub fn Attempt.marks(self) -> List<Press> { @recording.marks(@round.world.arm) }

pub fn Attempt.stars(self, par: Int) -> Int {
  if @player is :person { @round.score().stars(par) } else { 0 }
}
