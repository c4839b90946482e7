import test_tabs { css, wait }
import ./helpers {
  choose_level, hold_space, open_game, open_twins, places, score_line, shrink, stays_lit,
}

with test_tabs

test "a demonstration plays the hearth, and then hands it back untouched" {
  set_time_limit(120s)
  tab = open_game()
  tab.click("Show me")
  wait(1500ms)
  expect stays_lit(tab) and tab.has_text(css(".caption"), "Demonstration")
  wait(13s)
  expect score_line(tab)[..3] == ["120 / 120", "0", "0"]
  wait(3s)
  expect places(tab) == [120, 0, 0, 0] and tab.has_text(css(".caption"), "Press and hold")
}

test "a press takes over from a demonstration, on a fresh hearth" {
  set_time_limit(120s)
  tab = open_game()
  tab.click("Show me")
  wait(4500ms)
  expect places(tab)[3] > 40
  tab.key_down("space")
  expect places(tab) == [120, 0, 0, 0] and stays_lit(tab)
  expect not tab.has_text(css(".caption"), "Demonstration")
}

test "a press carries on with a demonstration that was paused" {
  set_time_limit(120s)
  tab = open_game()
  tab.click("Show me")
  wait(2s)
  tab.click("Pause")
  hold_space(tab, 200ms)
  expect places(tab)[2] > 40 and tab.has_text(css(".caption"), "Demonstration")
}

test "choosing another hearth ends a demonstration" {
  set_time_limit(120s)
  tab = open_game()
  tab.click("Show me")
  choose_level(tab, 2)
  wait(1500ms)
  expect not stays_lit(tab) and places(tab) == [80, 0, 0, 0]
}

test "a pause keeps the load where it is, and a press carries on from there" {
  set_time_limit(120s)
  tab = open_game()
  wait(1s)
  hold_space(tab, 1s)
  tab.press("p")
  paused = tab.screen()
  wait(2s)
  expect tab.screen() == paused and tab.is_visible("Resume")
  tab.key_down("space")
  expect stays_lit(tab) and tab.is_visible("Pause") and places(tab)[2] > 40
  tab.press("r")
  expect places(tab) == [120, 0, 0, 0]
}

test "the toy waits while the help is read, and Space doesn't stick" {
  set_time_limit(120s)
  tab = open_game()
  wait(1s)
  tab.key_down("space")
  wait(1s)
  tab.click("How it works")
  tab.key_up("space")
  before = places(tab)
  wait(2s)
  expect places(tab) == before
  tab.click("Back to the hearth")
  expect not stays_lit(tab)
  wait(1s)
  expect places(tab)[3] > 0
}

test "a hidden tab doesn't run on, and lets go of a key that was held" {
  set_time_limit(120s)
  tab = open_game()
  tab.key_down("space")
  expect stays_lit(tab)
  tab.hide()
  wait(1m)
  tab.show()
  expect not stays_lit(tab)
  expect score_line(tab)[3] == "1 / par 6"
}

test "the page keeps in step with the rules through a long, clumsy round" {
  set_time_limit(120s)
  var twins = open_twins(:quick_arm)
  shrink(twins.tab)
  for turn in 0..80 {
    twins.run(turn % 2 == 0, if turn % 2 == 0 { 400ms } else { 1500ms })
    (tally, expected) = (twins.round.world.tally(), twins.round.score())
    expect places(twins.tab) == [tally.hearth, tally.air, tally.crystal, tally.dishes]
    expect score_line(twins.tab) == [
      "{expected.sorted} / 140",
      "{expected.strays}",
      "{expected.dropped}",
      "{expected.swings} / par 9",
    ]
  }

  last = twins.round.score()
  expect last.swings == 31 and last.sorted > 0 and last.strays > 0 and last.dropped > 0
}
