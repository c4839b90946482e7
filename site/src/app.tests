import test_tabs { BrowserTab, wait }
import ./helpers { hold_space, open_game, scene_color }

with test_tabs

// Whether a pale gray flake shows anywhere along a short line through this point.
fn shows_ash(tab: BrowserTab, x: F64, y: F64) -> Bool {
  for step in -8..=8 {
    color = scene_color(tab, x + 4.0 * F64(step), y)
    if color.a == 255 and color.b > 130 and (color.r - color.b).abs() < 20 { return true }
  }

  false
}

test "the picture shows ash going from the hearth to the dish that it was carried to" {
  tab = open_game()
  wait(1s)
  expect shows_ash(tab, 0.0, 596.0) and not shows_ash(tab, 300.0, 522.0)
  hold_space(tab, 1700ms)
  wait(1600ms)
  expect shows_ash(tab, 300.0, 522.0) and not shows_ash(tab, -300.0, 522.0)
}
