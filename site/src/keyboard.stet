// The keyboard.
import widgets/shortcuts { Command, Listener }
import ./dialogs
import ./game
import ./heat
import ./sound

pub type Action = start_over | rake | go_back | demonstrate | pause | mute | help

pub const commands: List<Command<Action>> = [
  Command { id: :start_over, label: "Start over", keys: "r" },
  Command { id: :rake, label: "Rake", keys: "k" },
  Command { id: :go_back, label: "Go back", keys: "b" },
  Command { id: :demonstrate, label: "Show me", keys: "s" },
  Command { id: :pause, label: "Pause or resume", keys: "p" },
  Command { id: :mute, label: "Sound on or off", keys: "m" },
  Command { id: :help, label: "How it works", keys: "?" },
]

var listener = Listener()

fn run(chosen: Action) {
  match chosen {
    :start_over => game.start_over()
    :rake => game.rake_heaps()
    :go_back => game.go_back()
    :demonstrate => game.demonstrate()
    :pause => game.toggle_pause()
    :mute => sound.toggle()
    :help => dialogs.open_help()
  }
}

// Space heats wherever the focus is, so it mustn't also click the button that was last used.
pub fn key_down(event: KeyEvent) {
  if event.key == " " { event.prevent_default() }
  if event.repeat { return }
  sound.wake()
  if event.key == " " {
    game.press(:key(event.key))
  } else if @listener.press(event, commands) is some(chosen) {
    run(chosen)
  }
}

pub fn key_up(event: KeyEvent) {
  if event.key == " " and not dialogs.is_any_open { event.prevent_default() }
  heat.release(:key(event.key))
}
