// The round that's being played, and the clock that drives it.
import browser
import ./attempt { Attempt, Player }
import ./best { Best, checked }
import ./crystal { ticks_per_second }
import ./heater { Heater, Holder }
import ./levels { Level }
import ./rake { Rake }
import ./recording { Recording }
import ./round { Round }
import ./routine { Press }
import ./saved

const tick_ms = 1000.0 / F64(ticks_per_second)

// A hidden tab gets no frames, so a long gap counts as a short one.
const longest_frame_ms = 125.0

pub var level = saved.earned.opening_level()
pub var attempt = Attempt(@level.design().setup, :person)
pub var is_paused = false
pub var is_new_best = false
pub var shows_results = false
pub var shows_help = false
var shows_guide = false
var button = Heater()

// Where the player has the heaps. A replay may show them somewhere else, and leaves this alone.
var chosen_rake = Rake.usual

pub live design = @level.design()
pub live round = @attempt.round
pub live shown_rake = @round.world.setup.rake
pub live is_watching = @attempt.player is not :person
pub live is_running = not @is_paused and not @shows_help
pub live has_dialog = @shows_results or @shows_help
pub live score = @round.score()
pub live stars = @attempt.stars(@design.par)
pub live is_heating = @attempt.is_heating(@button.is_on())

pub live best_round = checked(saved.best_of(@level), @design)

pub live guide: List<Press> = if @shows_guide {
  @design.guide(@shown_rake).presses_for(@round.world)
} else {
  []
}

pub fn start(chosen: Level) {
  if chosen != @level {
    @shows_guide = false
    @chosen_rake = :usual
  }

  @level = chosen
  begin(:person, @chosen_rake)
}

pub fn rake_heaps() {
  @chosen_rake = @chosen_rake.next()
  start(@level)
}

pub fn demonstrate() {
  @shows_guide = true
  @chosen_rake = :usual
  begin(:demonstration(@design.routine), @chosen_rake)
}

pub fn replay(recording: Recording, rake: Rake) { begin(:replay(recording), rake) }

fn begin(player: Player, rake: Rake) {
  @attempt = Attempt(@design.setup.raked(rake), player)
  @button = Heater()
  @is_paused = false
  @shows_results = false
}

pub fn go_back() {
  if not @attempt.can_go_back() { return }
  @attempt.go_back()
  @button = Heater()
  @is_paused = true
}

task end_watching {
  run while @is_running and @is_watching and @score.is_finished()

  await sleep(2s)
  start(@level)
}

task end_round {
  run while not @is_watching and @score.is_finished()

  saved.record(@level, @stars)
  challenger = Best.set_by(@attempt, @design.par)
  @is_new_best = challenger is some(played) and saved.challenge(@level, played)

  // This gives the last specks time to settle before the card covers them.
  await sleep(900ms)
  await until not @shows_help
  @button = Heater()
  @shows_results = true
}

pub fn close_results() { @shows_results = false }

pub fn open_help() {
  @button = Heater()
  @shows_help = true
}

pub fn close_help() { @shows_help = false }

pub fn toggle_pause() { @is_paused = not @is_paused }

// A player who takes over starts afresh, and gets no credit for what they were watching. A press
// ends a pause, and if it's a demonstration or a replay that was paused, that carries on.
pub fn press(holder: Holder) {
  if @is_watching and not @is_paused { start(@level) }
  @is_paused = false
  @button.press(holder)
}

pub fn release(holder: Holder) { @button.release(holder) }

// A press that ends in another window, on another page or in the browser's menu is never reported.
task release_on_leaving {
  window.on_contextmenu(event => if not event.default_prevented { @button = Heater() })
  loop {
    await Window.wait_for(["blur", "pagehide", "visibilitychange"])
    @button = Heater()
  }
}

task run_clock {
  run while @is_running

  // The clock moves a round on, and never swaps it for a new one.
  claim Round.new never called

  var last_frame = await Window.next_frame()

  // Starting halfway through a tick keeps jitter in the frame times from moving ticks between
  // frames.
  var unspent_ms = tick_ms / 2.0
  loop {
    now = await Window.next_frame()
    unspent_ms += min(now - last_frame, longest_frame_ms)
    last_frame = now
    while unspent_ms >= tick_ms {
      unspent_ms -= tick_ms
      tick()
    }
  }
}

fn tick() {
  @attempt.tick(@button.is_on())
  @button.tick()
}
