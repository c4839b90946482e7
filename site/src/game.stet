// The round that's being played, and the ways that one begins and ends.
import ./attempt { Attempt, Player }
import ./best { Best, checked }
import ./dialogs
import ./heat
import ./heater { Holder }
import ./levels { Level }
import ./rake { Rake }
import ./recording { Recording }
import ./saved
import ./stretch { Stretch }

pub var level = saved.earned.opening_level()
pub var attempt = Attempt(@level.design().setup, :person)
pub var is_paused = false
pub var is_new_best = false
var shows_guide = false

// Where the player has the heaps. A replay may show them somewhere else, and leaves this alone.
var chosen_rake = Rake.usual

pub live design = @level.design()
pub live round = @attempt.round
pub live shown_rake = @round.world.setup.rake
pub live is_watching = @attempt.player is not :person
pub live is_running = not @is_paused and not dialogs.shows_help
pub live score = @round.score()
pub live stars = @attempt.stars(@design.par)
pub live is_heating = @attempt.is_heating(heat.is_on())

pub live best_round = checked(saved.best_of(@level), @design)

pub live guide: List<Stretch> = if @shows_guide {
  @design.guide.routine(@shown_rake).presses_for(@round.world)
} else {
  []
}

pub fn change_level(chosen: Level) {
  @level = chosen
  @shows_guide = false
  @chosen_rake = :usual
  start_over()
}

// Gives the player a fresh round, and leaves their hearth, heaps and guide as they are.
pub fn start_over() { begin(:person, @chosen_rake) }

pub fn rake_heaps() {
  @chosen_rake = @chosen_rake.next()
  start_over()
}

pub fn demonstrate() {
  @shows_guide = true
  @chosen_rake = :usual
  begin(:demonstration(@design.demonstration()), @chosen_rake)
}

pub fn replay(recording: Recording, rake: Rake) { begin(:replay(recording), rake) }

// Every round begins here, whoever plays it.
fn begin(player: Player, rake: Rake) {
  @attempt = Attempt(@design.setup.raked(rake), player)
  @is_paused = false
  @is_new_best = false
  heat.release_all()
  dialogs.close_results()
}

pub fn go_back() {
  if not @attempt.can_go_back() { return }
  @attempt.go_back()
  heat.release_all()
  @is_paused = true
}

task hand_back {
  run while @is_running and @is_watching and @score.is_finished()

  await sleep(2s)
  start_over()
}

task end_round {
  run while not @is_watching and @score.is_finished()

  saved.record(@level, @stars)
  challenger = Best.set_by(@attempt, @design.par)
  @is_new_best = challenger is some(played) and saved.challenge(@level, played)

  // This gives the last specks time to settle before the card covers them.
  await sleep(900ms)
  await until not dialogs.shows_help
  dialogs.open_results()
}

pub fn toggle_pause() { @is_paused = not @is_paused }

// A player who takes over starts afresh, and gets no credit for what they were watching. A press
// ends a pause, and if it's a demonstration or a replay that was paused, that carries on.
pub fn press(holder: Holder) {
  if @is_watching and not @is_paused { start_over() }
  @is_paused = false
  heat.press(holder)
}

pub fn tick() {
  @attempt.tick(heat.is_on())
  heat.tick()
}
