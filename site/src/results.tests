// What the card says about a round.
import test_tabs { css, wait }
import ./helpers {
  best_line, caption, choose_level, has_card, land_last_speck, open_game, open_hearth, places,
  score_line, shrink, stars_on_tabs, stays_lit, sweep, sweep_as_practice,
}

with test_tabs

test "a swept hearth earns its stars, which outlast a reload" {
  set_time_limit(120s)
  tab = open_game()
  sweep(tab, 3)
  expect tab.texts(css(".results .earned strong")) == ["Sorted", "Clean", "Swift"]
  expect tab.is_visible("A master ash puller")

  // The cooling crystal lifts a few specks on the way back, and doesn't get them all to a dish.
  dropped = score_line(tab)[2]
  expect score_line(tab)[3] == "6 / par 6"
  expect tab.texts(css(".results small")) == [
    "120 of 120 in the right dish. It takes 96 to earn any star.",
    "{dropped} dropped and 0 in the wrong dish. Up to 8 in all is clean.",
    "6 swings. Par is 6.",
  ]
  tab.press_in("Next hearth", "space")
  expect tab.is_visible("2. Heavy gold") and places(tab) == [80, 0, 0, 0]
  tab.key_down("space")
  expect stays_lit(tab)
  tab.key_up("space")
  tab.reload()
  expect stars_on_tabs(tab) == [3, 0, 0, 0, 0, 0, 0] and tab.is_visible("2. Heavy gold")
}

test "everything in one dish is a fail, and a late pulse doesn't dismiss the card" {
  set_time_limit(120s)
  tab = open_game()
  choose_level(tab, 3)
  sweep(tab, 4)
  tab.press("space")
  expect tab.is_visible("Too many in the wrong dish")
  expect tab.texts(css(".results button")) == ["Watch", "Try again"]
  tab.click("Try again")
  expect places(tab) == [100, 0, 0, 0] and stars_on_tabs(tab).sum() == 0
}

test "the card waits for the help to close, though the stars and the best are saved at once" {
  set_time_limit(120s)
  tab = open_hearth(1)
  shrink(tab)
  land_last_speck(tab)
  expect caption(tab) == "Every speck is in a dish."
  wait(300ms)
  tab.click("How it works")
  wait(5s)
  expect not has_card(tab)
  expect stars_on_tabs(tab)[0] == 3 and best_line(tab) == "Best: 6 swings, 5 slips"
  tab.click("Back to the hearth")
  expect tab.is_visible("A master ash puller") and tab.is_visible("New best")
}

test "starting over before the card comes up skips it, and keeps the stars and the best" {
  set_time_limit(120s)
  tab = open_hearth(1)
  shrink(tab)
  land_last_speck(tab)
  wait(300ms)
  tab.press("r")
  wait(3s)
  expect not has_card(tab) and places(tab) == [120, 0, 0, 0]
  expect stars_on_tabs(tab)[0] == 3 and best_line(tab) == "Best: 6 swings, 5 slips"
}

test "a practice round's card has nothing left over from a new best before it" {
  set_time_limit(120s)
  tab = open_hearth(2)
  shrink(tab)
  sweep(tab, 3)
  expect tab.is_visible("New best")
  tab.click("Try again")
  sweep_as_practice(tab)
  expect tab.texts(css(".results h2")) == ["Practice"] and not tab.is_visible("New best")
  expect tab.texts(css(".results button")) == ["Watch", "Try again"]
  expect best_line(tab) == "Best: 5 swings, 0 slips"
}
