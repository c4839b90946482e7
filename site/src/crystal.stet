// The tourmaline's temperature and charge. Both are whole numbers, so that their rules are exact.

// The whole toy moves in ticks of this length, whatever the screen's frame rate.
pub const ticks_per_second = 240

// Temperatures are in thousandths of a degree Celsius.
pub const degree = 1000
pub const room_temperature = 20 * degree
pub const coil_temperature = 120 * degree

// Charge, pull and weight share one scale. A long press on a cold crystal peaks near 100 points.
pub const point = 10_000

// This much charge appears for each thousandth of a degree of change.
const charge_gain = 46

// In this many ticks, each process gets about two thirds of the way to its end.
const warming_ticks = 480
const cooling_ticks = 720
const leaking_ticks = 192

pub type Crystal { pub readonly temperature: Int, pub readonly charge: Int }
  claim room_temperature <= @temperature <= coil_temperature
  // No pattern of presses can pump up more charge than one unbroken change could have given.
  claim @charge <= charge_gain * (@temperature - room_temperature)
  claim @charge >= charge_gain * (@temperature - coil_temperature)

pub fn Crystal.new() -> Crystal {
  claim result.temperature == room_temperature and result.charge == 0

  Crystal { temperature: room_temperature, charge: 0 }
}

// The pull on a speck that touches the crystal. Either sign of charge attracts.
pub fn Crystal.pull(self) -> Int {
  claim result == max(@charge, -@charge)

  @charge.abs()
}

// How far the crystal is from the room's temperature to the coil's, from 0 to 1.
pub fn Crystal.warmth(self) -> F64 {
  F64(@temperature - room_temperature) / F64(coil_temperature - room_temperature)
}

// Once the change in temperature is accounted for, what's left is a part of the old charge: it has
// no new sign, and it's smaller unless there was none.
pub spec fn follows_temperature(before: Crystal, after: Crystal) -> Bool {
  kept = after.charge - charge_gain * (after.temperature - before.temperature)
  kept == 0 or 0 < kept < before.charge or before.charge < kept < 0
}

// The crystal warms while the button is held and cools while it isn't, until it can go no further.
pub spec fn follows_button(before: Crystal, after: Crystal, is_heating: Bool) -> Bool {
  if is_heating {
    after.temperature > before.temperature or after.temperature == coil_temperature
  } else {
    after.temperature < before.temperature or after.temperature == room_temperature
  }
}

pub fn Crystal.tick(edit self, is_heating: Bool) {
  claim follows_temperature(old self, self)
  claim follows_button(old self, self, is_heating)

  // At a steady temperature, the charge leaks away.
  claim if @temperature == old @temperature { @charge == 0 or @pull() < old @pull() }

  // Only warming makes positive charge, and only cooling makes negative.
  claim if @charge > max(old @charge, 0) { @temperature > old @temperature }
  claim if @charge < min(old @charge, 0) { @temperature < old @temperature }

  // And each does make some, so a crystal that never charged wouldn't do.
  claim if @temperature > old @temperature and old @charge >= 0 { @charge > 0 }
  claim if @temperature < old @temperature and old @charge <= 0 { @charge < 0 }

  // The charge passes through zero gradually.
  claim if (old @charge < 0) != (@charge < 0) { -point < @charge < point }

  // Rounding up lets the temperature arrive, where it would otherwise stall just short.
  change = if is_heating {
    (coil_temperature - @temperature).ceil_div(warming_ticks)
  } else {
    -(@temperature - room_temperature).ceil_div(cooling_ticks)
  }

  @temperature += change
  @charge = @charge * (leaking_ticks - 1) / leaking_ticks + charge_gain * change
}
