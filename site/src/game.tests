// Demonstrations, pauses, replays and going back.
import test_tabs { BrowserTab, becomes_true, css, wait }
import ./helpers {
  best_line, caption, choose_level, has_card, hold_space, is_lit, land_last_speck, lit_arcs,
  open_game, open_hearth, places, scene_color, score_line, shrink, stars_on_tabs, stays_lit, sweep,
  unlit,
}

with test_tabs

test "a demonstration plays the hearth, and then hands it back untouched" {
  set_time_limit(120s)
  tab = open_game()
  tab.click("Show me")
  wait(1500ms)
  expect stays_lit(tab) and tab.has_text(css(".caption"), "Demonstration")
  wait(13s)
  expect score_line(tab)[..3] == ["120 / 120", "0", "0"]
  wait(3s)
  expect places(tab) == [120, 0, 0, 0] and tab.has_text(css(".caption"), "Press and hold")
}

test "a demonstration earns nothing" {
  set_time_limit(120s)
  tab = open_game()
  tab.click("Show me")
  wait(15s)
  expect places(tab)[3] == 120 and tab.count(css(".results")) == 0
  expect stars_on_tabs(tab).sum() == 0
}

test "the guide costs no stars" {
  set_time_limit(120s)
  tab = open_game()
  tab.click("Show me")
  tab.click("Start over")
  sweep(tab, 3)
  expect stars_on_tabs(tab)[0] == 3
}

test "a press takes over from a demonstration, on a fresh hearth" {
  set_time_limit(120s)
  tab = open_game()
  tab.click("Show me")
  wait(4500ms)
  expect places(tab)[3] > 40
  tab.key_down("space")
  expect places(tab) == [120, 0, 0, 0] and stays_lit(tab)
  expect not tab.has_text(css(".caption"), "Demonstration")
}

test "a press carries on with a demonstration that was paused" {
  set_time_limit(120s)
  tab = open_game()
  tab.click("Show me")
  wait(2s)
  tab.click("Pause")
  hold_space(tab, 200ms)
  expect places(tab)[2] > 40 and tab.has_text(css(".caption"), "Demonstration")
}

test "a demonstration that's paused at its end hands back two seconds after it's resumed" {
  set_time_limit(120s)
  tab = open_hearth(1)
  shrink(tab)
  tab.click("Show me")
  expect becomes_true(20s, () => places(tab)[3] == 120)
  wait(1s)
  tab.press("p")
  wait(10s)
  expect places(tab) == [0, 0, 0, 120] and caption(tab) == "Paused. Press to carry on."
  tab.press("p")
  wait(1800ms)
  expect places(tab) == [0, 0, 0, 120] and caption(tab).starts_with("Demonstration")
  wait(400ms)
  expect places(tab) == [120, 0, 0, 0]
}

test "choosing another hearth ends a demonstration" {
  set_time_limit(120s)
  tab = open_game()
  tab.click("Show me")
  choose_level(tab, 2)
  wait(1500ms)
  expect not stays_lit(tab) and places(tab) == [80, 0, 0, 0]
}

test "a pause keeps the load where it is, and a press carries on from there" {
  set_time_limit(120s)
  tab = open_game()
  wait(1s)
  hold_space(tab, 1s)
  tab.press("p")
  paused = tab.screen()
  wait(2s)
  expect tab.screen() == paused and tab.is_visible("Resume")
  tab.key_down("space")
  expect stays_lit(tab) and tab.is_visible("Pause") and places(tab)[2] > 40
  tab.press("r")
  expect places(tab) == [120, 0, 0, 0]
}

fn is_replay(tab: BrowserTab) -> Bool { caption(tab).starts_with("Replay") }

test "a replay begins with the swing that had the first press, earns nothing and has no card" {
  set_time_limit(120s)
  tab = open_hearth(1)
  shrink(tab)
  wait(73500ms)
  sweep(tab, 2)
  wait(2s)
  figures = score_line(tab)
  tab.store(:local, "progress", none)
  tab.click("Watch")
  wait(100ms)
  expect is_replay(tab) and scene_color(tab, 321.0, 414.0).a == 255
  wait(800ms)
  expect not is_lit(tab) and places(tab) == [120, 0, 0, 0]
  wait(100ms)
  expect is_lit(tab)
  wait(6s)
  expect places(tab) == [17, 6, 27, 70]
  expect becomes_true(7s, () => places(tab)[3] == 120)
  expect score_line(tab) == figures and figures == ["120 / 120", "0", "2", "4 / par 6"]
  wait(3s)
  expect places(tab) == [120, 0, 0, 0] and not is_replay(tab)
  expect not has_card(tab) and stars_on_tabs(tab).sum() == 0
}

test "a replay ends on the same figures at another frame rate" {
  set_time_limit(120s)
  tab = open_hearth(1)
  shrink(tab)
  sweep(tab, 3)
  tab.set_frame_rate(each(7, 53))
  tab.click("Watch")
  var last = score_line(tab)
  for _ in 0..30 {
    if is_replay(tab) { last = score_line(tab) }
    wait(1s)
  }

  expect last == ["120 / 120", "0", "5", "6 / par 6"] and not is_replay(tab)
}

test "a press carries on with a replay that was paused, and takes over from one that wasn't" {
  set_time_limit(120s)
  tab = open_hearth(1)
  shrink(tab)
  sweep(tab, 3)
  tab.click("Watch")
  wait(7s)
  tab.press("p")
  wait(1s)
  expect is_replay(tab) and places(tab) == [30, 5, 31, 54]
  tab.key_down("space")
  expect not stays_lit(tab) and is_replay(tab) and tab.is_visible("Pause")
  tab.key_up("space")
  tab.key_down("space")
  expect stays_lit(tab) and not is_replay(tab) and places(tab) == [120, 0, 0, 0]
}

fn is_practice(tab: BrowserTab) -> Bool { tab.has_text(css(".stage"), "Practice") }

// The heat, the charge, and the figures for dropped and swings.
fn figures_of(tab: BrowserTab) -> List<Text> {
  tab.texts(css(".instruments dd"))[..2] + score_line(tab)[2..]
}

test "going back returns a swing at a time, and makes the round practice" {
  set_time_limit(120s)
  tab = open_hearth(1)
  shrink(tab)
  sweep(tab, 1)
  wait(1s)
  hold_space(tab, 1500ms)
  wait(2500ms)
  expect score_line(tab)[2] == "5" and not is_practice(tab)

  tab.click("Go back")
  wait(1s)
  expect tab.is_visible("Resume") and is_practice(tab) and places(tab) == [30, 5, 31, 54]
  expect figures_of(tab) == ["32 °C", "−19", "0", "3 / par 6"]
  tab.press("b")
  expect places(tab) == [66, 54, 0, 0] and figures_of(tab) == ["58 °C", "−10", "0", "2 / par 6"]

  tab.click("Resume")
  wait(3500ms)
  sweep(tab, 2)
  expect score_line(tab) == ["120 / 120", "0", "5", "6 / par 6"]
  expect tab.texts(css(".results h2")) == ["Practice"] and tab.is_visible("6 swings. Par is 6.")
  expect tab.count(css(".results .earned")) == 0 and not tab.is_visible("New best")
  expect stars_on_tabs(tab).sum() == 0 and best_line(tab) == ""

  tab.click("Watch")
  wait(7s)
  expect places(tab) == [30, 5, 31, 54]
  expect becomes_true(14s, () => places(tab)[3] == 120)
  expect score_line(tab) == ["120 / 120", "0", "5", "6 / par 6"]
  wait(3s)
  expect stars_on_tabs(tab).sum() == 0 and best_line(tab) == "" and not is_practice(tab)
}

test "going back to the swing of the first press gives a fresh round that counts" {
  set_time_limit(120s)
  tab = open_hearth(1)
  shrink(tab)
  wait(1s)
  hold_space(tab, 300ms)
  wait(3700ms)
  expect score_line(tab)[2] == "35"
  tab.press("b")
  expect places(tab) == [120, 0, 0, 0] and score_line(tab)[2..] == ["0", "0 / par 6"]
  expect not is_practice(tab)
  fresh = tab.screen()
  tab.press("b")
  expect tab.screen() == fresh

  tab.click("Resume")
  sweep(tab, 3)
  expect stars_on_tabs(tab)[0] == 3 and best_line(tab) == "Best: 6 swings, 5 slips"
}

test "going back restores the marks, and lets go of the button" {
  set_time_limit(120s)
  tab = open_hearth(1)
  sweep(tab, 1)
  wait(2s)
  tab.key_down("space")
  wait(2s)
  tab.press("b")
  expect not stays_lit(tab) and lit_arcs(tab) == ("..........###############..........", unlit)
}

fn ignores_going_back(tab: BrowserTab) -> Bool {
  before = tab.screen()
  tab.press("b")
  tab.screen() == before and tab.is_disabled("Go back")
}

test "going back does nothing before the first press, after the last speck, or while watching" {
  set_time_limit(120s)
  tab = open_hearth(1)
  shrink(tab)
  wait(3500ms)
  expect ignores_going_back(tab)
  land_last_speck(tab, trips: 2)
  expect ignores_going_back(tab) and not has_card(tab)
  wait(2s)
  for button in ["Watch", "Show me"] {
    tab.click(button)
    wait(5s)
    expect ignores_going_back(tab)
  }
}
