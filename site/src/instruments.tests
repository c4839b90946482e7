import test_tabs { BrowserTab, TestColor, css, wait }
import ./helpers { hold_space, open_game, places, scene_color }

with test_tabs

const pink = TestColor { r: 255, g: 122, b: 150, a: 255 }
const blue = TestColor { r: 104, g: 200, b: 255, a: 255 }
const orange = TestColor { r: 255, g: 120, b: 36, a: 255 }

fn readings(tab: BrowserTab) -> List<Text> { tab.texts(css(".instruments dd")) }

// The color at this height on the chart's line for the present.
fn charted(tab: BrowserTab, y: F64) -> TestColor {
  scale = tab.bounding_box(css("#chart")).width / 340.0
  tab.color_at(css("#chart"), 288.0 * scale, y * scale)
}

test "the figures and the chart show the charge rise, leak away and reverse" {
  set_time_limit(120s)
  tab = open_game()
  expect readings(tab) == ["20 °C", "0", "Nothing"]
  expect charted(tab, 42.0) == orange and charted(tab, 120.0) == pink

  tab.key_down("space")
  wait(1250ms)
  expect readings(tab)[1..] == ["+100", "Both"]
  expect charted(tab, 63.0) == pink and charted(tab, 120.0) != pink

  wait(14s)
  expect readings(tab) == ["120 °C", "0", "Nothing"]
  expect tab.has_text(css(".caption"), "the charge leaks away")
  expect charted(tab, 5.0) == orange and charted(tab, 120.0) == pink

  tab.key_up("space")
  wait(1450ms)
  expect readings(tab)[1..] == ["−76", "Both"]
  expect charted(tab, 164.0) == blue
}

// Zero is at 120, and each point is 0.574 from the last. Ash alone is held from 20 points to 52,
// and glitter from 60.
test "the chart's bands begin where each kind is held, on both sides of zero" {
  tab = open_game()
  for side in [-1.0, 1.0] {
    colors = [9.0, 14.0, 27.0, 32.0, 37.0].map(distance => charted(tab, 120.0 + side * distance))
    expect colors.map(color => color.a > 0) == [false, true, true, false, true]
    expect colors[1].b > 180 and colors[4].b < 80
  }
}

test "the gauge on the arm fills to the charge" {
  set_time_limit(120s)
  tab = open_game()
  tab.set_frame_rate(60)
  wait(550ms)
  tab.key_down("space")
  wait(1200ms)

  // The arm is now straight down, and 100 points reach 130 units up from the bottom, at 422.
  expect scene_color(tab, 0.0, 297.0) == pink and scene_color(tab, 0.0, 286.0) != pink
}

test "cooling lifts a second load, and a short press drops it, as the caption says" {
  set_time_limit(120s)
  tab = open_game()
  wait(1s)
  hold_space(tab, 2s)
  wait(3300ms)
  [_, _, load, landed] = places(tab) else panic("there are four places")
  expect load > 20 and tab.has_text(css(".caption"), "Cooling pulls too")
  hold_space(tab, 200ms)
  wait(1s)
  expect places(tab)[3] == landed + load and tab.texts(css(".caption")).join("") == ""
}
