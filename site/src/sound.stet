// Plays the notes, and a hum that rises with the pull, so that the crystal can be played by ear.
import browser
import ./crystal { point }
import ./dialogs
import ./game
import ./music { Note, fanfare, landing_notes }
import ./saved

// A browser allows sound only after a click or a key press, so this is made at the first one.
var audio: AudioContext? = none

pub action wake() {
  restart if running

  if saved.is_muted or not window.supports("AudioContext") { return }
  if @audio is none { @audio = AudioContext() }
  context = @audio else return

  // If the browser refuses, the next press tries again.
  await context.resume() catch _ { return }
}

pub fn toggle() {
  saved.set_muted(not saved.is_muted)
  wake()
}

task follow_round {
  run while @audio is not none

  context = @audio else return
  hum = OscillatorNode(context, type: :triangle)
  volume = GainNode(context, gain: 0.0)
  hum.connect(volume)
  volume.connect(context.destination)
  hum.start()

  var heard = game.score
  loop {
    _ = await Window.next_frame()
    if game.is_running and not dialogs.is_any_open and not saved.is_muted {
      sustain(hum, volume, context.current_time)
      for note in landing_notes(heard, game.score) { play(context, note) }
    }

    heard = game.score
  }
}

task announce_stars {
  run while dialogs.shows_results and not saved.is_muted

  context = @audio else return
  for note in fanfare(game.stars) { play(context, note) }
}

// The hum fades unless each frame sustains it, so a hidden tab falls silent by itself.
fn sustain(hum: OscillatorNode, volume: GainNode, now: F64) {
  strength = F64(game.round.world.crystal.pull()) / F64(100 * point)
  hum.frequency.set_target_at_time(110.0 + 220.0 * strength, now, 0.02)
  volume.gain.cancel_scheduled_values(now)
  volume.gain.set_target_at_time(0.05 * strength, now, 0.03)
  volume.gain.set_target_at_time(0, now + 0.2, 0.05)
}

fn play(context: AudioContext, note: Note) {
  start = context.current_time + note.delay
  tone = OscillatorNode(context, frequency: note.frequency())
  volume = GainNode(context, gain: 0.0)
  volume.gain.set_value_at_time(0, start)
  volume.gain.linear_ramp_to_value_at_time(note.volume, start + 0.005)
  volume.gain.exponential_ramp_to_value_at_time(0.0005, start + note.length)
  tone.connect(volume)
  volume.connect(context.destination)
  tone.start(start)
  tone.stop(start + note.length)
}
