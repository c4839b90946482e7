import test_tabs { css, wait }
import ./helpers { choose_level, open_game, places, score_line, stays_lit }

with test_tabs

test "a demonstration plays the hearth, and then hands it back untouched" {
  set_time_limit(120s)
  tab = open_game()
  tab.click("Show me")
  wait(1500ms)
  expect stays_lit(tab) and tab.has_text(css(".caption"), "Demonstration")
  wait(13s)
  expect score_line(tab)[..3] == ["120 / 120", "0", "0"]
  wait(3s)
  expect places(tab) == [120, 0, 0, 0] and tab.has_text(css(".caption"), "Hold Space")
}

test "a press takes over from a demonstration, on a fresh hearth" {
  tab = open_game()
  tab.click("Show me")
  wait(4500ms)
  expect places(tab)[3] > 40
  tab.key_down("space")
  expect places(tab) == [120, 0, 0, 0] and stays_lit(tab)
  expect not tab.has_text(css(".caption"), "Demonstration")
}

test "choosing another hearth ends a demonstration" {
  tab = open_game()
  tab.click("Show me")
  choose_level(tab, 2)
  wait(1500ms)
  expect not stays_lit(tab) and places(tab) == [80, 0, 0, 0]
}
