import test_tabs { css, wait }
import ./helpers { hold_space, open_game, places, stays_lit }

with test_tabs

test "the heat stays on until the last of several holders lets go" {
  tab = open_game()
  tab.focus("Hold to heat")
  tab.key_down("enter")
  expect stays_lit(tab)
  tab.finger_down(css("#scene"), 100.0, 100.0)
  tab.key_up("enter")
  expect stays_lit(tab)
  tab.key_down("space")
  tab.finger_up()
  expect stays_lit(tab)
  tab.key_up("space")
  expect not stays_lit(tab)
}

test "a pointer that slides off the button still lets go" {
  tab = open_game()
  tab.hover("Hold to heat")
  tab.pointer_down()
  tab.point_at(css("h1"), 5.0, 5.0)
  expect stays_lit(tab)
  tab.pointer_up()
  expect not stays_lit(tab)
}

test "an interrupted touch lets go" {
  tab = open_game()
  tab.finger_down("Hold to heat", 20.0, 20.0)
  expect stays_lit(tab)
  tab.cancel_touch()
  expect not stays_lit(tab)
}

test "a click that's over before the next frame still gives a little heat" {
  tab = open_game()
  tab.click("Hold to heat")
  expect not stays_lit(tab)
  expect tab.texts(css(".warm")) == ["22 °C"]
}

test "Space heats without clicking the button that has the focus" {
  tab = open_game()
  tab.click("Start over")
  wait(1s)
  hold_space(tab, 1500ms)
  expect places(tab)[2] > 40
}

test "the sound can be turned off in the middle of a round, and stays off" {
  tab = open_game()
  hold_space(tab, 500ms)
  tab.click("Turn sound off")
  wait(300ms)
  tab.reload()
  expect tab.is_visible("Turn sound on")
  tab.press("m")
  hold_space(tab, 300ms)
  expect tab.is_visible("Turn sound off")
}

test "the picture and the button both fit on the first screen" {
  set_time_limit(120s)
  tab = open_game()
  for size in [
    (320, 600), (390, 800), (844, 390), (820, 1180), (1024, 700), (1366, 680), (1920, 1080),
    (568, 320), (1366, 625), (1280, 585), (700, 560), (800, 801),
  ] {
    tab.resize(size.0, size.1)
    expect not tab.overflows_horizontally(css("html"))
    for box in tab.bounding_boxes(css("#scene, #heat")) { expect box.y + box.height <= F64(size.1) }
  }
}

test "random use breaks nothing" {
  set_time_limit(120s)
  open_game().run_random_steps(40)
}
