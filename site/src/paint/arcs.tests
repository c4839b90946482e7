import test_tabs { wait }
import ../helpers { hold_space, lit_arcs, open_hearth, scene_color, unlit }

with test_tabs

test "a press lights its arc, until the arm next passes that way" {
  set_time_limit(120s)
  tab = open_hearth(1)
  wait(1s)
  hold_space(tab, 1500ms)
  wait(4500ms)
  expect lit_arcs(tab) == ("..........###############..........", unlit)

  // The arm was 0.446 radians from the middle at both times, which is 173 units across.
  for side in [-1.0, 1.0] {
    expect scene_color(tab, side * 171.0, 407.8).r == 255
    expect scene_color(tab, side * 176.0, 405.4).r < 128
  }

  wait(3500ms)
  expect lit_arcs(tab) == (unlit, unlit)
}

test "a press that's held through a turn lights both arcs, and starting over clears them" {
  set_time_limit(120s)
  tab = open_hearth(1)
  wait(6s)
  hold_space(tab, 1500ms)
  wait(3s)
  expect lit_arcs(tab)
    == ("#####..............................", ".........................##########")
  tab.press("r")
  wait(100ms)
  expect lit_arcs(tab) == (unlit, unlit)
}

test "each arc has an arrowhead at the end that it leads to" {
  tab = open_hearth(1)
  wait(1700ms)
  for (x, y) in [(271.0, 341.0), (-292.0, 365.0)] {
    expect scene_color(tab, x, y).a == 255 and scene_color(tab, -x, y).a < 255
  }
}
