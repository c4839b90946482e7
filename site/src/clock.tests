// How the page's time keeps up with the rules'.
import test_tabs { wait }
import ./helpers { open_game, open_twins, places, score_line, shrink, stays_lit }

with test_tabs

test "the page keeps in step with the rules through a long, clumsy round" {
  set_time_limit(120s)
  var twins = open_twins(:quick_arm)
  shrink(twins.tab)
  for turn in 0..80 {
    twins.run(turn % 2 == 0, if turn % 2 == 0 { 400ms } else { 1500ms })
    (tally, expected) = (twins.round.world.tally(), twins.round.score())
    expect places(twins.tab) == [tally.hearth, tally.air, tally.crystal, tally.dishes]
    expect score_line(twins.tab) == [
      "{expected.sorted} / 140",
      "{expected.strays}",
      "{expected.dropped}",
      "{expected.swings} / par 9",
    ]
  }

  last = twins.round.score()
  expect last.swings == 31 and last.sorted > 0 and last.strays > 0 and last.dropped > 0
}

test "a hidden tab doesn't run on, and lets go of a key that was held" {
  set_time_limit(120s)
  tab = open_game()
  tab.key_down("space")
  expect stays_lit(tab)
  tab.hide()
  wait(1m)
  tab.show()
  expect not stays_lit(tab)
  expect score_line(tab)[3] == "1 / par 6"
}
