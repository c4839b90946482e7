// What the browser keeps between visits.
import storage
import ./levels { Level }
import ./progress { Progress }

live progress_slot = storage.slot("progress", Progress {})

pub live earned = @progress_slot.value

pub fn record(level: Level, stars: Int) { @progress_slot.change(it => it.record(level, stars)) }
