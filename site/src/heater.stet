// The one button, which several keys and fingers may be holding at once.

// Even a tap that begins and ends between two frames heats for this long.
const shortest_press_ticks = 10

pub type Holder = key(Text) | pointer(Int)

pub type Heater { holders: List<Holder> = [], owed_ticks: Int = 0 }

pub fn Heater.new() -> Heater { Heater {} }

pub fn Heater.is_on(self) -> Bool { not @holders.is_empty() or @owed_ticks > 0 }

pub fn Heater.press(edit self, holder: Holder) {
  if @holders.has(holder) { return }
  @holders.push(holder)
  @owed_ticks = shortest_press_ticks
}

pub fn Heater.release(edit self, holder: Holder) { @holders.retain(other => other != holder) }

pub fn Heater.tick(edit self) { @owed_ticks = max(@owed_ticks - 1, 0) }
