// What the browser keeps between visits.
import storage
import ./levels { Level }
import ./progress { Progress }

live progress_slot = storage.slot("progress", Progress {})
live muted_slot = storage.slot("muted", false)

pub live earned = @progress_slot.value
pub live is_muted = @muted_slot.value

pub fn record(level: Level, stars: Int) { @progress_slot.change(it => it.record(level, stars)) }

pub fn set_muted(muted: Bool) { @muted_slot.set(muted) }
