// A hearth's best round, and what it takes to replace it.
import json { Json }
import ./attempt { Attempt }
import ./levels { Design }
import ./rake { Rake }
import ./recording { Recording }
import ./round { Round }

const most_swings = 60

// No round gets this far, which is 37,000 years in. A replay that did could overflow its clock.
const unreachable_tick = 1 << 48

// A best that was saved before there was any raking has no `rake`.
pub data Best { stars: Int, swings: Int, slips: Int, recording: Recording, rake: Rake = :usual }
  where 1 <= stars <= 3 and 1 <= swings <= most_swings

pub Best is Json

// The best that this attempt would set, on a hearth that had none.
pub fn Best.set_by(attempt: Attempt, par: Int) -> Best? {
  claim (result is not none) == (attempt.stars(par) > 0 and 1 <= attempt.round.swings <= 60)
  claim if result is some(best) {
    best.stars == attempt.stars(par)
      and best.swings == attempt.round.swings
      and best.slips == attempt.round.score().strays + attempt.round.score().dropped
      and best.recording == attempt.recording
      and best.rake == attempt.round.world.setup.rake
  }

  (stars, score) = (attempt.stars(par), attempt.round.score())
  if stars == 0 or not (1 <= score.swings <= most_swings) { return none }
  rake = attempt.round.world.setup.rake
  Best { stars, swings: score.swings, slips: score.slips(), recording: attempt.recording, rake }
}

spec fn is_better(one: Best, other: Best) -> Bool {
  if one.stars != other.stars { return one.stars > other.stars }
  if one.swings != other.swings { one.swings < other.swings } else { one.slips < other.slips }
}

fn Best.rank(self) -> (Int, Int, Int) { (-@stars, @swings, @slips) }

// The browser may hand back anything, so a best counts only if its presses, played on this hearth
// with the heaps where they lay, end on its figures.
pub fn checked(saved: Best?, design: Design) -> Best? {
  claim result is none or result == saved

  best = try saved
  if best.recording.spans.any(span => span.to > unreachable_tick) { return none }
  swing_ticks = design.setup.swing_ticks
  var round = Round(design.setup.raked(best.rake), ticks: best.recording.start(swing_ticks))
  for _ in 0..best.swings * swing_ticks { round.tick(best.recording.is_on(round.ticks())) }

  score = round.score()
  figures = (score.stars(design.par), score.swings, score.slips())
  if figures == (best.stars, best.swings, best.slips) { best } else { none }
}

// Returns true if the challenger is the new best.
pub fn keep_better(edit saved: Best?, challenger: Best, design: Design) -> Bool {
  claim result == (checked(old saved, design) is not some(held) or is_better(challenger, held))
  claim if result { saved == challenger } else { saved == old saved }

  // Nobody loses a best to a round with fewer stars, or to one that only equals it.
  claim if result and checked(old saved, design) is some(held) {
    challenger.stars >= held.stars
      and (challenger.stars > held.stars
        or challenger.swings < held.swings
        or challenger.slips < held.slips)
  }

  if checked(saved, design) is some(held) and held.rank() <= challenger.rank() { return false }
  saved = challenger
  true
}
