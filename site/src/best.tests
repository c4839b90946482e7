import ./levels { Level }

// The best that's set by heating from 1.0 to 2.5 seconds, and again every 7, until the round ends.
fn played_best(design: Design, rake: Rake = :usual) -> Best {
  var attempt = Attempt(design.setup.raked(rake), :person)
  while not attempt.round.is_finished() { attempt.tick(240 <= attempt.round.ticks() % 1680 < 600) }
  Best.set_by(attempt, design.par) else panic("the round should earn a star")
}

test "a best gives way to more stars, then fewer swings, then fewer slips, and not to a tie" {
  design = Level.first_ash.design()
  held = played_best(design)
  expect (held.stars, held.swings, held.slips) == (3, 6, 5)
  for (stars, swings, slips, wins) in [
    (2, 1, 0, false), (3, 7, 0, false), (3, 6, 6, false), (3, 6, 5, false), (3, 6, 4, true),
    (3, 5, 8, true),
  ] {
    challenger = Best { stars, swings, slips, recording: Recording() }
    var saved: Best? = copy held
    expect keep_better(edit saved, challenger, design) == wins
    expect saved == if wins { challenger } else { held }
  }
}

test "a best reads back on its own hearth, and on no other" {
  best = played_best(Level.first_ash.design())
  saved = json.try_decode<Best>(json.encode(best))
  level = each(Level.all)
  expect checked(saved, level.design()) == if level == :first_ash { some(best) } else { none }
}

test "a raked best reads back, and competes with the rounds in every other position" {
  design = Level.heavy_gold.design()
  (slow, quick) = (played_best(design, rake: :right), played_best(design))
  expect (slow.rake, slow.swings, quick.swings) == (:right, 7, 5)
  var saved = json.try_decode<Best>(json.encode(slow))
  expect checked(saved, design) == slow
  expect not keep_better(edit saved, Best { ..quick, swings: 7 }, design)
  expect keep_better(edit saved, quick, design)
  expect not keep_better(edit saved, slow, design) and saved == quick
}

test "a best that was saved before there was raking has its heaps in the usual place" {
  design = Level.heavy_gold.design()
  text = `{"stars":3,"swings":5,"slips":0,"recording":{"spans":`
    + `[{"from":240,"to":600},{"from":1920,"to":2280},{"from":3600,"to":3960}]}}`
  expect checked(json.try_decode<Best>(text), design) == played_best(design)
}

test "a damaged best counts as none, and any round replaces it" {
  design = Level.first_ash.design()
  best = played_best(design)
  (sound, damaged) = each(
    (`"stars":3`, `"stars":4`),
    (`"stars":3`, `"stars":2`),
    (`"swings":6`, `"swings":0`),
    (`"swings":6`, `"swings":5`),
    (`"swings":6`, `"swings":999999999`),
    (`"slips":5`, `"slips":-1`),
    (`"from":240`, `"from":-240`),
    (`"from":240`, `"from":700`),
    (`"to":600`, `"to":300`),
    (`"to":600`, `"to":2000`),
    (`"to":3960`, `"to":72057594037927936`),
    (`"spans"`, `"soot"`),
    (`"rake":"usual"`, `"rake":"soot"`),
    (`"rake":"usual"`, `"rake":"left"`),
  )

  var saved = json.try_decode<Best>(json.encode(best).replace(sound, damaged))
  expect checked(saved, design) is none
  expect keep_better(edit saved, best, design) and saved == best
}
