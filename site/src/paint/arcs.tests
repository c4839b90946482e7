import test_tabs { BrowserTab, TestColor, becomes_true, css, wait }
import ../helpers {
  Picture, choose_level, has_card, hold_space, lit_arcs, open_hearth, places, play_pulses,
  read_arcs, scene_color, score_line, shrink, unlit,
}

with test_tabs

test "a press lights its arc, until the arm next passes that way" {
  set_time_limit(120s)
  tab = open_hearth(1)
  wait(1s)
  hold_space(tab, 1500ms)
  wait(4500ms)
  expect lit_arcs(tab) == ("..........###############..........", unlit)

  // The arm was 0.446 radians from the middle at both times, which is 173 units across.
  for side in [-1.0, 1.0] {
    expect scene_color(tab, side * 171.0, 407.8).r == 255
    expect scene_color(tab, side * 176.0, 405.4).r < 128
  }

  wait(3500ms)
  expect lit_arcs(tab) == (unlit, unlit)
}

test "a press that's held through a turn lights both arcs, and starting over clears them" {
  set_time_limit(120s)
  tab = open_hearth(1)
  wait(6s)
  hold_space(tab, 1500ms)
  wait(3s)
  expect lit_arcs(tab)
    == ("#####..............................", ".........................##########")
  tab.press("r")
  wait(100ms)
  expect lit_arcs(tab) == (unlit, unlit)
}

test "each arc has an arrowhead at the end that it leads to" {
  tab = open_hearth(1)
  wait(1700ms)
  for (x, y) in [(271.0, 341.0), (-292.0, 365.0)] {
    expect scene_color(tab, x, y).a == 255 and scene_color(tab, -x, y).a < 255
  }
}

fn is_green(color: TestColor) -> Bool { color.r < 100 and color.g > 190 and color.b < 190 }

// A press covers the middle of the guide, so the tests look near its edge.
const guide_edge = 10.0

fn guided_arcs(tab: BrowserTab) -> (Text, Text) { read_arcs(tab, guide_edge, is_green) }

test "the guide follows the specks that are left, from Show me until another hearth is chosen" {
  set_time_limit(120s)
  tab = open_hearth(4)
  wait(100ms)
  expect guided_arcs(tab) == (unlit, unlit)
  tab.click("Show me")
  tab.click("Start over")

  var trips = 0
  while places(tab)[3] < 70 {
    wait(3500ms)
    expect guided_arcs(tab) == (unlit, ".............##...#...#............") and trips < 6
    play_pulses(tab, [(1300ms, 200ms), (200ms, 100ms), (200ms, 100ms), (100ms, 100ms)])
    wait(1200ms)
    trips += 1
  }

  expect places(tab) == [50, 0, 0, 70]
  expect guided_arcs(tab) == ("...........###############.........", unlit)

  tab.click("Rake")
  wait(3500ms)
  expect guided_arcs(tab) == (unlit, ".............##...##...#...........")

  choose_level(tab, 5)
  choose_level(tab, 4)
  wait(100ms)
  expect guided_arcs(tab) == (unlit, unlit)
}

test "the guide shows on both sides of a press that follows it" {
  tab = open_hearth(1)
  tab.click("Show me")
  wait(3500ms)
  expect [436.0, 446.0, 456.0].map(y => scene_color(tab, 0.0, y).r) == [53, 255, 53]
}

// Plays a round that has just begun by nothing but the picture, until its card comes up. The arm
// hides the part of the guide that it's over, so this looks three tenths of a second ahead.
fn follow_guide(tab: BrowserTab, swing_time: Duration) {
  picture = Picture(tab)
  tenths_per_swing = swing_time.ms() / 100
  var plan = List.filled(4, false)
  for tenth in 1..12 * tenths_per_swing {
    wait(100ms)
    if tenth % 10 == 0 and has_card(tab) { return }
    plan.push(is_green(picture.arc_color(tenth + 3, tenths_per_swing, guide_edge)))
    if plan[tenth] and not plan[tenth - 1] { tab.key_down("space") }
    if plan[tenth - 1] and not plan[tenth] { tab.key_up("space") }
  }
}

fn open_guide(number: Int, rakes: Int) -> BrowserTab {
  tab = open_hearth(number)
  shrink(tab)
  tab.click("Show me")
  for _ in 0..rakes { tab.click("Rake") }
  tab
}

test "following the guide on a raked hearth earns three stars" {
  set_time_limit(120s)
  (number, rakes, swing_time, total) =
    each((7, 1, 2500ms, 140), (7, 2, 2500ms, 140), (4, 1, 3500ms, 120), (6, 1, 4s, 100))

  tab = open_guide(number, rakes)
  follow_guide(tab, swing_time)
  expect places(tab) == [0, 0, 0, total] and tab.count(css(".results .earned")) == 3
}

test "a replay has the guide for the heaps that it shows, and then hands back the player's" {
  set_time_limit(240s)
  tab = open_guide(7, 1)
  wait(100ms)
  raked_guide = guided_arcs(tab)
  tab.press("r")
  follow_guide(tab, 2500ms)
  wait(1s)
  tab.click("Try again")
  tab.click("Show me")
  wait(100ms)
  usual_guide = guided_arcs(tab)
  expect usual_guide == ("..............######...............", unlit)
    and raked_guide != usual_guide

  tab.click("Watch best")
  wait(100ms)
  expect tab.is_visible("Raked left") and guided_arcs(tab) == raked_guide
  expect becomes_true(30s, () => tab.has_text(css(".caption"), "Press and hold"))
  wait(100ms)
  expect not tab.is_visible("Raked left") and guided_arcs(tab) == usual_guide
  tab.press("r")
  follow_guide(tab, 2500ms)
  expect score_line(tab)[3] == "4 / par 9"
}

test "a guide that works on raked heaps stays where it is" {
  set_time_limit(120s)
  tab = open_guide(2, 2)
  wait(100ms)
  expect guided_arcs(tab) == ("..........##################.......", unlit)

  // This guide begins between two tenths of a second.
  tab.set_frame_rate(20)
  wait(100ms)
  tab.press("r")
  for _ in 0..3 {
    wait(1050ms)
    hold_space(tab, 1750ms)
    wait(4200ms)
  }

  expect tab.is_visible("Raked right") and score_line(tab) == ["80 / 80", "0", "0", "5 / par 7"]
  expect tab.count(css(".results .earned")) == 3
}
