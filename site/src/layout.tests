// What fits on the first screen.
import random
import test_tabs { BrowserTab, css, wait }
import ./helpers { Device, choose_level, draw_length, open_game, save_bests }
import ./levels { Level }

with test_tabs

const narrowest_picture = 250.0

// Which of the things that it takes to play don't fit in a window of this size.
fn misfits(tab: BrowserTab, width: Int, height: Int) -> List<Text> {
  tab.resize(width, height)
  [strip, last_tab, picture, button] = tab.bounding_boxes(
    css("[role=tablist], [role=tab]:last-child, #scene, #heat")
  ) else panic("each of the four is always shown")

  var found = List<Text>()
  if tab.overflows_horizontally(css("html")) { found.push("the page") }
  if last_tab.x + last_tab.width > strip.x + strip.width + 1.0 { found.push("the last tab") }
  if picture.y + picture.height > F64(height) or picture.width < narrowest_picture {
    found.push("the picture")
  }

  if button.y + button.height > F64(height) or button.overlaps(picture) { found.push("the button") }
  found.map(part => "{part} at {width} by {height}")
}

test "the tabs, the picture and the button all fit on the first screen" {
  set_time_limit(120s)
  tab = open_game(device: each(Device.all))
  for (width, height) in [
    (320, 600), (390, 800), (844, 390), (820, 1180), (1024, 700), (1366, 680), (1920, 1080),
    (568, 320), (1366, 625), (1280, 585), (700, 560), (800, 801),
  ] {
    expect misfits(tab, width, height) == []
  }
}

test "they fit beside a best too, in the shortest windows that have the button under it" {
  set_time_limit(120s)
  tab = open_game(device: each(Device.all))
  save_bests(tab)
  for level in Level.all {
    choose_level(tab, level.number())
    expect tab.is_visible("Watch best")
    for (width, height) in [
      (900, 641), (1366, 641), (900, 673), (900, 705), (1280, 720), (900, 769),
    ] {
      expect misfits(tab, width, height) == []
    }
  }
}

test "they fit on a short touch screen" {
  set_time_limit(120s)
  tab = open_game(device: :touch)
  save_bests(tab)
  expect tab.is_visible("1. First ash") and tab.is_visible("Watch best")
  for (width, height) in [
    (1366, 641), (900, 641), (1024, 650), (1133, 674), (480, 260), (568, 320), (844, 390),
    (915, 412),
  ] {
    expect misfits(tab, width, height) == []
  }
}

test "they fit on every hearth, in any window from 320 by 480 or 480 by 260 upward" {
  set_time_limit(120s)
  (least_width, least_height) = each((320, 480), (480, 260))
  tab = open_game(device: each(Device.all))
  save_bests(tab)
  var rng = random.new(1)
  for level in Level.all {
    choose_level(tab, level.number())
    for _ in 0..12 {
      width = draw_length(edit rng, least_width)
      height = draw_length(edit rng, least_height)
      expect misfits(tab, width, height) == []
    }
  }
}

test "on a phone, the score, Rake and Go back are on the first screen too" {
  set_time_limit(120s)
  tab = open_game(device: each(Device.all))
  save_bests(tab)
  for level in Level.all {
    choose_level(tab, level.number())
    expect misfits(tab, 375, 667) == []
    for box in [
      tab.bounding_box(css(".score")), tab.bounding_box("Rake"), tab.bounding_box("Go back"),
    ] {
      expect box.y > 0.0 and box.y + box.height <= 667.0
    }
  }
}

test "the picture says that it's raked above the caption, and clear of Practice" {
  set_time_limit(120s)
  tab = open_game(device: each(Device.all))
  for key in ["k", "k", "space"] { tab.press(key) }
  wait(8s)
  tab.press("b")
  for (width, height) in [(320, 480), (375, 667), (480, 260), (640, 360), (1920, 1080)] {
    expect misfits(tab, width, height) == [] and not tab.overflows_horizontally(css(".controls"))
    [picture, caption, practice, raked] = tab.bounding_boxes(
      css("#scene, .caption, .practice, .raked")
    ) else panic("all four should be shown")

    // The specks and the painted words are all further down than the caption.
    expect picture.y <= raked.y and raked.y + raked.height <= caption.y
    expect practice.x + practice.width < raked.x
    expect raked.x + raked.width <= picture.x + picture.width
  }
}

test "a finger's controls don't shrink to make room in a short window" {
  set_time_limit(120s)
  tab = open_game(device: :touch)
  save_bests(tab)
  for (width, height) in [
    (480, 260), (844, 390), (900, 641), (1133, 674), (375, 667), (1280, 800),
  ] {
    tab.resize(width, height)
    for (controls, least) in [
      (css("[role=tab], #heat"), 50.0), (css(".tools button"), 44.0), (css(".brief button"), 36.0),
    ] {
      expect tab.bounding_boxes(controls).all(box => box.height >= least and box.width >= 32.0)
    }

    if height > 640 { expect tab.bounding_box("Rake").width >= 44.0 }
  }
}

fn is_about(length: F64, pixels: Int) -> Bool { (length - F64(pixels)).abs() <= 1.0 }

test "on a short touch screen, the picture, the chart and the header give up just so much room" {
  set_time_limit(120s)
  tab = open_game(device: :touch)
  for (width, height, picture_width) in [(480, 260, 257), (844, 390, 429), (1366, 641, 711)] {
    tab.resize(width, height)
    expect is_about(tab.bounding_box(css("#scene")).width, picture_width)
  }

  expect is_about(tab.bounding_box(css("#chart")).width, 288)
  for (height, picture_top) in [(704, 60), (705, 77)] {
    tab.resize(1366, height)
    expect is_about(tab.bounding_box(css("#scene")).y, picture_top)
  }
}
