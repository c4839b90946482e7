// What the browser keeps between visits.
import storage { slot }
import ./best { Best, keep_better }
import ./levels { Design, Level }
import ./progress { Progress }

live progress_slot = slot("progress", Progress {})
live muted_slot = slot("muted", false)

// Each best has a slot to itself, so that one which can't be read takes nothing else with it. Stet
// wants each slot on a line of its own, and one can't be kept in a list, returned or handed to a
// closure. So the hearths are listed here, and again for reading and for writing.
live first_ash_slot = slot<Best?>("best/first_ash", none)
live heavy_gold_slot = slot<Best?>("best/heavy_gold", none)
live two_heaps_slot = slot<Best?>("best/two_heaps", none)
live light_touch_slot = slot<Best?>("best/light_touch", none)
live winnowing_slot = slot<Best?>("best/winnowing", none)
live two_stops_slot = slot<Best?>("best/two_stops", none)
live quick_arm_slot = slot<Best?>("best/quick_arm", none)

pub live earned = @progress_slot.value
pub live is_muted = @muted_slot.value

pub fn record(level: Level, stars: Int) { @progress_slot.change(it => it.record(level, stars)) }

pub fn set_muted(muted: Bool) { @muted_slot.set(muted) }

pub fn best_of(level: Level) -> Best? {
  match level {
    :first_ash => @first_ash_slot.value
    :heavy_gold => @heavy_gold_slot.value
    :two_heaps => @two_heaps_slot.value
    :light_touch => @light_touch_slot.value
    :winnowing => @winnowing_slot.value
    :two_stops => @two_stops_slot.value
    :quick_arm => @quick_arm_slot.value
  }
}

// Returns true if the challenger is the new best.
pub fn challenge(level: Level, challenger: Best) -> Bool {
  design = level.design()
  match level {
    :first_ash => offer(@first_ash_slot, challenger, design)
    :heavy_gold => offer(@heavy_gold_slot, challenger, design)
    :two_heaps => offer(@two_heaps_slot, challenger, design)
    :light_touch => offer(@light_touch_slot, challenger, design)
    :winnowing => offer(@winnowing_slot, challenger, design)
    :two_stops => offer(@two_stops_slot, challenger, design)
    :quick_arm => offer(@quick_arm_slot, challenger, design)
  }
}

fn offer(kept: slot<Best?>, challenger: Best, design: Design) -> Bool {
  kept.change(it => keep_better(edit it, challenger, design))
}
