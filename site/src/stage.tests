import test_tabs { BrowserTab, TestColor, wait }
import ./helpers {
  choose_level, hold_space, is_ash_gray, open_game, open_hearth, scene_color, score_line, shrink,
  sweep,
}
import ./hearth { Kind }
import ./levels { Level }

with test_tabs

// Whether a pale gray flake shows anywhere along a short line through this point.
fn shows_ash(tab: BrowserTab, x: F64, y: F64) -> Bool {
  for step in -8..=8 {
    if is_ash_gray(scene_color(tab, x + 4.0 * F64(step), y)) { return true }
  }

  false
}

test "the picture shows ash going from the hearth to the crystal, and then to a dish" {
  set_time_limit(120s)
  tab = open_game()
  wait(1s)
  expect shows_ash(tab, 0.0, 596.0) and not shows_ash(tab, 300.0, 522.0)
  hold_space(tab, 1700ms)
  expect shows_ash(tab, 245.0, 472.0)
  wait(1600ms)
  expect shows_ash(tab, 300.0, 522.0) and not shows_ash(tab, -300.0, 522.0)
}

test "a cold crystal is drawn bare, on the side that it has swung to" {
  set_time_limit(120s)
  tab = open_game()
  expect scene_color(tab, -321.0, 414.0).a == 255 and scene_color(tab, 321.0, 414.0).a < 255
  wait(2700ms)
  expect scene_color(tab, 245.0, 472.0).a == 255 and not shows_ash(tab, 245.0, 472.0)
}

test "the ash dish is pewter and the glitter dish is brass" {
  tab = open_game()
  choose_level(tab, 4)
  wait(200ms)
  (left, right) = (scene_color(tab, -345.0, 538.0), scene_color(tab, 350.0, 534.0))
  expect left.b > left.r and right.r > right.b + 80
}

table lining(kind: Kind) -> TestColor {
  :ash     => TestColor { r: 23, g: 28, b: 42, a: 255 }
  :glitter => TestColor { r: 46, g: 13, b: 18, a: 255 }
}

test "every dish is drawn with its mouth where it catches" {
  set_time_limit(120s)
  tab = open_game()
  for level in Level.all {
    choose_level(tab, level.number())
    wait(200ms)
    for dish in level.design().setup.dishes {
      for side in [-1.0, 1.0] {
        edge = dish.x + side * dish.radius
        expect scene_color(tab, edge - 5.0 * side, dish.rim_y()) == lining(dish.kind)
        expect scene_color(tab, edge + 2.0 * side, dish.rim_y()) != lining(dish.kind)
      }
    }
  }
}

test "with reduced motion the coals' glow doesn't flicker, and the round is the same" {
  set_time_limit(120s)
  is_reduced = each(false, true)
  tab = open_hearth(1, device: :touch)
  shrink(tab)
  tab.set_reduced_motion(is_reduced)
  var glows = Set<Int>()
  for _ in 0..3 {
    sweep(tab, 1)
    glows.add(Int(scene_color(tab, -310.0, 650.0).a))
  }

  expect (glows.size == 1) == is_reduced
  expect score_line(tab) == ["120 / 120", "0", "5", "6 / par 6"]
}
