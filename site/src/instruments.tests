import test_tabs { BrowserTab, TestColor, css, wait }
import ./arm { beside_tip }
import ./helpers { Twins, caption, hold_space, open_game, open_twins, places, scene_color }
import ./vector { Vector }

with test_tabs

const pink = TestColor { r: 255, g: 122, b: 150, a: 255 }
const blue = TestColor { r: 104, g: 200, b: 255, a: 255 }
const orange = TestColor { r: 255, g: 120, b: 36, a: 255 }
const gray = TestColor { r: 208, g: 205, b: 200, a: 255 }
const gold = TestColor { r: 255, g: 204, b: 64, a: 255 }

fn readings(tab: BrowserTab) -> List<Text> { tab.texts(css(".instruments dd")) }

// The color at this height on the chart, where a second is 48 units wide.
fn charted(tab: BrowserTab, y: F64, seconds_ago: F64 = 0.0) -> TestColor {
  scale = tab.bounding_box(css("#chart")).width / 340.0
  tab.color_at(css("#chart"), (288.0 - 48.0 * seconds_ago) * scale, y * scale)
}

test "the figures and the chart show the charge rise, leak away and reverse" {
  set_time_limit(120s)
  tab = open_game()
  expect readings(tab) == ["20 °C", "0", "Nothing"]
  expect charted(tab, 42.0) == orange and charted(tab, 120.0) == pink

  tab.key_down("space")
  wait(1250ms)
  expect readings(tab)[1..] == ["+100", "Both"]
  expect charted(tab, 63.0) == pink and charted(tab, 120.0) != pink

  wait(14s)
  expect readings(tab) == ["120 °C", "0", "Nothing"]
  expect tab.has_text(css(".caption"), "the charge leaks away")
  expect charted(tab, 5.0) == orange and charted(tab, 120.0) == pink

  tab.key_up("space")
  wait(1450ms)
  expect readings(tab)[1..] == ["−76", "Both"]
  expect charted(tab, 164.0) == blue
}

test "the chart shows where the charge peaked four seconds ago" {
  set_time_limit(120s)
  tab = open_game()
  tab.key_down("space")
  wait(5250ms)
  expect charted(tab, 62.5, seconds_ago: 4.0) == pink
  expect charted(tab, 62.5, seconds_ago: 3.0) != pink
    and charted(tab, 62.5, seconds_ago: 5.0) != pink
}

// Zero is at 120, and each point is 0.574 from the last. Ash alone is held from 20 points to 52,
// and glitter from 60.
test "the chart's bands begin where each kind is held, on both sides of zero" {
  tab = open_game()
  for side in [-1.0, 1.0] {
    colors = [9.0, 14.0, 27.0, 32.0, 37.0].map(distance => charted(tab, 120.0 + side * distance))
    expect colors.map(color => color.a > 0) == [false, true, true, false, true]
    expect colors[1].b > 180 and colors[4].b < 80
  }
}

test "the gauge on the arm fills to the charge" {
  set_time_limit(120s)
  tab = open_game()
  tab.set_frame_rate(60)
  wait(550ms)
  tab.key_down("space")
  wait(1200ms)

  // The arm is now straight down, and 100 points reach 130 units up from the bottom, at 422.
  expect scene_color(tab, 0.0, 297.0) == pink and scene_color(tab, 0.0, 286.0) != pink
}

// The color at this many points up the gauge, whose zero is 112 units from the tip.
fn gauged(twins: Twins, across: F64, points: F64) -> TestColor {
  at = beside_tip(twins.round.world.arm.tip(), Vector { x: across, y: -112.0 - 1.304 * points })
  scene_color(twins.tab, at.x, at.y)
}

// The heaviest ash weighs 20 points, and the heaviest glitter 60. Where they're sampled, a mark's
// arrowheads reach 3.8 points each way.
test "each of the gauge's marks stands where the heaviest of its kind is held" {
  twins = open_twins(:first_ash)
  for (points, color) in [(20.0, gray), (60.0, gold)] {
    for across in [-20.0, 20.0] {
      marked = [-5.0, -2.5, 2.5, 5.0].map(off => gauged(twins, across, points + off) == color)
      expect marked == [false, true, true, false]
    }
  }
}

test "a negative charge fills the gauge too, in blue" {
  set_time_limit(120s)
  var twins = open_twins(:first_ash)
  twins.run(true, 3s)
  twins.run(false, 1500ms)
  points = F64(-twins.round.world.crystal.charge) / 10_000.0
  expect gauged(twins, 0.0, points - 1.5) == blue and gauged(twins, 0.0, points + 1.5) != blue
}

test "cooling lifts a second load, and a short press drops it, as the caption says" {
  set_time_limit(120s)
  tab = open_game()
  wait(1s)
  hold_space(tab, 2s)
  wait(3300ms)
  [_, _, load, landed] = places(tab) else panic("there are four places")
  expect load > 20 and tab.has_text(css(".caption"), "Cooling pulls too")
  hold_space(tab, 200ms)
  wait(1s)
  expect places(tab)[3] == landed + load and caption(tab) == ""
}
