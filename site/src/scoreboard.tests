import test_tabs { BrowserTab, css, wait }
import ./helpers {
  choose_level, hold_space, open_game, open_hearth, places, play_pulses, score_line, shrink, sweep,
}

with test_tabs

fn in_red(tab: BrowserTab) -> List<Text> { tab.texts(css(".over dt")) }

test "a load is counted on the crystal, and then in its dish" {
  set_time_limit(120s)
  tab = open_game()
  expect places(tab) == [120, 0, 0, 0]
  expect score_line(tab) == ["0 / 120", "0", "0", "0 / par 6"]
  wait(1s)
  hold_space(tab, 1700ms)
  load = places(tab)[2]
  expect load > 40 and places(tab) == [120 - load, 0, load, 0]
  wait(1600ms)
  expect places(tab) == [120 - load, 0, 0, load]
  expect score_line(tab) == ["{load} / 120", "0", "0", "2 / par 6"]
}

test "glitter that's let go too soon is counted in the air, and then as dropped" {
  set_time_limit(120s)
  tab = open_game()
  choose_level(tab, 2)
  wait(800ms)
  hold_space(tab, 1050ms)
  wait(150ms)
  load = places(tab)[2]
  wait(250ms)
  expect load > 20 and places(tab) == [80 - load, load, 0, 0]
  wait(1s)
  expect places(tab) == [80, 0, 0, 0]
  expect score_line(tab) == ["0 / 80", "0", "{load}", "1 / par 7"]
  expect in_red(tab) == ["Dropped"]
}

test "ash that's carried to the glitter's dish is counted as wrong" {
  set_time_limit(120s)
  tab = open_game()
  choose_level(tab, 3)
  wait(1400ms)
  hold_space(tab, 1400ms)
  wait(1500ms)
  expect score_line(tab)[..3] == ["{places(tab)[3] - 50} / 100", "50", "0"]
  expect tab.has_text(css(".caption"), "Too many are in the wrong dish")
}

test "starting over puts everything back, and choosing the same hearth again doesn't" {
  set_time_limit(120s)
  tab = open_game()
  wait(1s)
  hold_space(tab, 1700ms)
  choose_level(tab, 1)
  expect places(tab)[2] > 40
  tab.click("Start over")
  expect places(tab) == [120, 0, 0, 0] and score_line(tab)[3] == "0 / par 6"
}

test "the swings turn red only once they're over par" {
  set_time_limit(120s)
  tab = open_hearth(1)
  shrink(tab)
  play_pulses(tab, [(1s, 300ms)])
  wait(19600ms)
  expect score_line(tab)[2..] == ["35", "6 / par 6"] and in_red(tab) == ["Dropped"]
  wait(200ms)
  expect score_line(tab)[3] == "7 / par 6" and in_red(tab) == ["Dropped", "Swings"]
}

test "too many in the wrong dish turn that figure red, and no other" {
  set_time_limit(120s)
  tab = open_hearth(3)
  shrink(tab)
  sweep(tab, 1)
  expect score_line(tab)[1] == "49" and in_red(tab) == ["Wrong dish"]
}
