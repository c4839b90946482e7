// Turns the browser's frames into the round's ticks.
import browser
import ./crystal { ticks_per_second }
import ./game
import ./round { Round }

const tick_ms = 1000.0 / F64(ticks_per_second)

// A hidden tab gets no frames, so a long gap counts as a short one.
const longest_frame_ms = 125.0

task run_clock {
  run while game.is_running

  // The clock moves a round on, and never swaps it for a new one.
  claim Round.new never called

  var last_frame = await Window.next_frame()

  // Starting halfway through a tick keeps jitter in the frame times from moving ticks between
  // frames.
  var unspent_ms = tick_ms / 2.0
  loop {
    now = await Window.next_frame()
    unspent_ms += min(now - last_frame, longest_frame_ms)
    last_frame = now
    while unspent_ms >= tick_ms {
      unspent_ms -= tick_ms
      game.tick()
    }
  }
}
