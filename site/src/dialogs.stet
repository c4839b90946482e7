// Which dialogs are open: the card that ends a round, and the help. Opening one lets go of the
// heat, since a dialog takes the keys and the pointer.
import ./heat

pub var shows_results = false
pub var shows_help = false

pub live is_any_open = @shows_results or @shows_help

pub fn open_results() {
  heat.release_all()
  @shows_results = true
}

pub fn close_results() { @shows_results = false }

pub fn open_help() {
  heat.release_all()
  @shows_help = true
}

pub fn close_help() { @shows_help = false }
