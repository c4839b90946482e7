import test_tabs { css, wait }
import ./helpers { hold_space, open_game, places, stays_lit }

with test_tabs

test "the help explains the marks, going back and replays, and B does nothing behind it" {
  tab = open_game()
  hold_space(tab, 500ms)
  tab.click("How it works")
  for words in ["The arcs", "guide", "“Go back”", "practice", "“Watch”", "“Watch best”"] {
    expect tab.has_text(css(".help"), words)
  }

  tab.press("b")
  tab.click("Back to the hearth")
  expect tab.is_visible("Pause")
}

test "the help explains Rake and lists its key, which does nothing behind it" {
  tab = open_game()
  tab.press("k")
  tab.click("How it works")
  expect tab.has_text(css(".help"), "“Rake” starts over")
  expect tab.texts(css(".help kbd")).has("K")
  tab.press("k")
  tab.click("Back to the hearth")
  expect tab.is_visible("Raked left")
}

test "the toy waits while the help is read, and Space doesn't stick" {
  set_time_limit(120s)
  tab = open_game()
  wait(1s)
  tab.key_down("space")
  wait(1s)
  tab.click("How it works")
  tab.key_up("space")
  before = places(tab)
  wait(2s)
  expect places(tab) == before
  tab.click("Back to the hearth")
  expect not stays_lit(tab)
  wait(1s)
  expect places(tab)[3] > 0
}
