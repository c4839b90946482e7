// Whether the player is pressing for heat.
import browser
import ./heater { Heater, Holder }

var heater = Heater()

pub fn is_on() -> Bool { @heater.is_on() }
pub fn press(holder: Holder) { @heater.press(holder) }
pub fn release(holder: Holder) { @heater.release(holder) }
pub fn tick() { @heater.tick() }

// The heat goes off, and whatever is still held has to be pressed again.
pub fn release_all() { @heater = Heater() }

// A press that ends in another window, on another page or in the browser's menu is never reported.
task release_on_leaving {
  window.on_contextmenu(event => if not event.default_prevented { release_all() })
  loop {
    await Window.wait_for(["blur", "pagehide", "visibilitychange"])
    release_all()
  }
}
