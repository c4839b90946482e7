// What the browser keeps between visits.
import storage
import ./best { Best, keep_better }
import ./levels { Level }
import ./progress { Progress }

live progress_slot = storage.slot("progress", Progress {})
live muted_slot = storage.slot("muted", false)

// Each best has a slot to itself, so that one which can't be read takes nothing else with it.
live first_ash_slot = storage.slot<Best?>("best/first_ash", none)
live heavy_gold_slot = storage.slot<Best?>("best/heavy_gold", none)
live two_heaps_slot = storage.slot<Best?>("best/two_heaps", none)
live light_touch_slot = storage.slot<Best?>("best/light_touch", none)
live winnowing_slot = storage.slot<Best?>("best/winnowing", none)
live two_stops_slot = storage.slot<Best?>("best/two_stops", none)
live quick_arm_slot = storage.slot<Best?>("best/quick_arm", none)

pub live earned = @progress_slot.value
pub live is_muted = @muted_slot.value

pub fn record(level: Level, stars: Int) { @progress_slot.change(it => it.record(level, stars)) }

pub fn set_muted(muted: Bool) { @muted_slot.set(muted) }

pub fn best_of(level: Level) -> Best? {
  match level {
    :first_ash => @first_ash_slot.value
    :heavy_gold => @heavy_gold_slot.value
    :two_heaps => @two_heaps_slot.value
    :light_touch => @light_touch_slot.value
    :winnowing => @winnowing_slot.value
    :two_stops => @two_stops_slot.value
    :quick_arm => @quick_arm_slot.value
  }
}

// Returns true if the challenger is the new best.
pub fn challenge(level: Level, challenger: Best) -> Bool {
  design = level.design()
  match level {
    :first_ash => @first_ash_slot.change(it => keep_better(edit it, challenger, design))
    :heavy_gold => @heavy_gold_slot.change(it => keep_better(edit it, challenger, design))
    :two_heaps => @two_heaps_slot.change(it => keep_better(edit it, challenger, design))
    :light_touch => @light_touch_slot.change(it => keep_better(edit it, challenger, design))
    :winnowing => @winnowing_slot.change(it => keep_better(edit it, challenger, design))
    :two_stops => @two_stops_slot.change(it => keep_better(edit it, challenger, design))
    :quick_arm => @quick_arm_slot.change(it => keep_better(edit it, challenger, design))
  }
}
