import test_tabs { BrowserTab, wait }
import ../helpers {
  choose_level, hold_space, lit_arcs, open_hearth, places, read_arcs, scene_color, unlit,
}

with test_tabs

test "a press lights its arc, until the arm next passes that way" {
  set_time_limit(120s)
  tab = open_hearth(1)
  wait(1s)
  hold_space(tab, 1500ms)
  wait(4500ms)
  expect lit_arcs(tab) == ("..........###############..........", unlit)

  // The arm was 0.446 radians from the middle at both times, which is 173 units across.
  for side in [-1.0, 1.0] {
    expect scene_color(tab, side * 171.0, 407.8).r == 255
    expect scene_color(tab, side * 176.0, 405.4).r < 128
  }

  wait(3500ms)
  expect lit_arcs(tab) == (unlit, unlit)
}

test "a press that's held through a turn lights both arcs, and starting over clears them" {
  set_time_limit(120s)
  tab = open_hearth(1)
  wait(6s)
  hold_space(tab, 1500ms)
  wait(3s)
  expect lit_arcs(tab)
    == ("#####..............................", ".........................##########")
  tab.press("r")
  wait(100ms)
  expect lit_arcs(tab) == (unlit, unlit)
}

test "each arc has an arrowhead at the end that it leads to" {
  tab = open_hearth(1)
  wait(1700ms)
  for (x, y) in [(271.0, 341.0), (-292.0, 365.0)] {
    expect scene_color(tab, x, y).a == 255 and scene_color(tab, -x, y).a < 255
  }
}

// A press covers the middle of the guide, so this looks near its edge.
fn guided_arcs(tab: BrowserTab) -> (Text, Text) {
  read_arcs(tab, 10.0, color => color.r < 100 and color.g > 190 and color.b < 190)
}

test "the guide follows the specks that are left, from Show me until another hearth is chosen" {
  set_time_limit(120s)
  tab = open_hearth(4)
  wait(100ms)
  expect guided_arcs(tab) == (unlit, unlit)
  tab.click("Show me")
  tab.click("Start over")

  var trips = 0
  while places(tab)[3] < 70 {
    wait(3500ms)
    expect guided_arcs(tab) == (unlit, ".............##...#...#............") and trips < 6
    for (pause, press) in [(1300ms, 200ms), (200ms, 100ms), (200ms, 100ms), (100ms, 100ms)] {
      wait(pause)
      hold_space(tab, press)
    }

    wait(1200ms)
    trips += 1
  }

  expect places(tab) == [50, 0, 0, 70]
  expect guided_arcs(tab) == ("...........###############.........", unlit)

  tab.click("Rake")
  wait(3500ms)
  expect guided_arcs(tab) == (unlit, ".............##...#...#............")

  choose_level(tab, 5)
  choose_level(tab, 4)
  wait(100ms)
  expect guided_arcs(tab) == (unlit, unlit)
}

test "the guide shows on both sides of a press that follows it" {
  tab = open_hearth(1)
  tab.click("Show me")
  wait(3500ms)
  expect [436.0, 446.0, 456.0].map(y => scene_color(tab, 0.0, y).r) == [53, 255, 53]
}
