// The crystal's state, in the words and figures that the page shows.
import ./crystal { Crystal, degree, point }
import ./hearth { Kind }
import ./world { World }

pub fn temperature_text(crystal: Crystal) -> Text {
  "{(crystal.temperature + degree / 2) / degree} °C"
}

pub fn charge_text(charge: Int) -> Text {
  points = (charge.abs() + point / 2) / point
  if points == 0 { "0" } else if charge > 0 { "+{points}" } else { "−{points}" }
}

// The most that this pull can hold.
pub fn grip_text(pull: Int) -> Str {
  if pull > Kind.glitter.heaviest { return "Both" }
  if pull > Kind.glitter.lightest { return "Some glitter" }
  if pull > Kind.ash.heaviest { return "Ash only" }
  if pull > Kind.ash.lightest { return "Some ash" }
  "Nothing"
}

// A word on the two things that surprise a beginner, for as long as each is happening.
pub fn coaching(world: World, is_heating: Bool) -> Str {
  crystal = world.crystal
  if is_heating and crystal.warmth() > 0.9 and crystal.pull() <= Kind.ash.heaviest {
    return "The heat is leveling off, so the charge leaks away. Let it cool."
  }

  if crystal.charge < 0 and world.tally().crystal > 0 {
    return "Cooling pulls too! To drop this load, heat just until the gauge is empty."
  }

  ""
}

expect charge_text(-4000) == "0" and charge_text(-5000) == "−1" and charge_text(996_000) == "+100"
expect grip_text(14 * point) == "Nothing" and grip_text(20 * point) == "Some ash"
expect grip_text(52 * point) == "Ash only" and grip_text(60 * point) == "Some glitter"
expect grip_text(60 * point + 1) == "Both"
