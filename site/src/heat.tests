// Pressing for heat, and letting go.
import test_tabs { BrowserTab, becomes_true, css, wait }
import ./helpers {
  Presser, caption, choose_level, has_card, hold_space, is_lit, land_last_speck, open_game,
  open_hearth, places, pressers, score_line, shrink, stays_lit,
}

with test_tabs

test "the heat stays on until the last of several holders lets go" {
  tab = open_game()
  tab.focus("Hold to heat")
  tab.key_down("enter")
  expect stays_lit(tab)
  tab.finger_down(css("#scene"), 100.0, 100.0)
  tab.key_up("enter")
  expect stays_lit(tab)
  tab.key_down("space")
  tab.finger_up()
  expect stays_lit(tab)
  tab.key_up("space")
  expect not stays_lit(tab)
}

test "a pointer that slides off the button still lets go" {
  tab = open_game()
  tab.hover("Hold to heat")
  tab.pointer_down()
  tab.point_at(css("h1"), 5.0, 5.0)
  expect stays_lit(tab)
  tab.pointer_up()
  expect not stays_lit(tab)
}

test "an interrupted touch lets go" {
  tab = open_game()
  tab.finger_down("Hold to heat", 20.0, 20.0)
  expect stays_lit(tab)
  tab.cancel_touch()
  expect not stays_lit(tab)
}

test "a click that's over before the next frame still gives a little heat" {
  tab = open_game()
  tab.click("Hold to heat")
  expect not stays_lit(tab)
  expect tab.texts(css(".warm")) == ["22 °C"]
}

test "Space heats without clicking the button that has the focus" {
  tab = open_game()
  tab.click("Start over")
  wait(1s)
  hold_space(tab, 1500ms)
  expect places(tab)[2] > 40
}

test "the heat is off after going Back during a press, letting go there, and coming Forward" {
  set_time_limit(120s)
  presser = each(Presser.key("space"), Presser.mouse)
  tab = open_game()
  tab.visit("/?again")
  choose_level(tab, 2)
  wait(250ms)
  tab.press("r")
  wait(1s)
  presser.press(tab, "Hold to heat")
  wait(200ms)
  tab.back()
  presser.release(tab)
  tab.forward()
  expect not is_lit(tab) and score_line(tab)[3] == "1 / par 7"
  wait(10s)
  expect tab.texts(css(".warm")) == ["20 °C"] and score_line(tab)[2] == "0"

  presser.press(tab, "Hold to heat")
  expect stays_lit(tab)
  presser.release(tab)
  expect not stays_lit(tab)
}

// The ways to be somewhere else, where the page doesn't hear a press end.
type Detour = page_before | page_after | other_tab | help

fn Detour.make(self, tab: BrowserTab) {
  match self {
    :page_before => {
      tab.back()
      tab.forward()
    }
    :page_after => {
      tab.visit("/?after")
      tab.back()
    }
    :other_tab => {
      tab.hide()
      tab.show()
    }
    :help => for key in ["?", "escape"] { tab.press(key) }
  }
}

test "a detour lets go of whatever was held, and the next press heats as usual" {
  set_time_limit(120s)
  detour = each(Detour.all)
  tab = open_game()
  tab.visit("/?again")
  shrink(tab)
  for held in pressers.map(presser => List.filled(1, presser)) + [pressers] {
    tab.focus("Hold to heat")
    for presser in held { presser.press(tab, "Hold to heat") }
    expect stays_lit(tab)
    detour.make(tab)

    // A page that had been loaded afresh would have no swings.
    expect not stays_lit(tab) and score_line(tab)[3] == "1 / par 6"
    for presser in held { presser.release(tab) }

    for presser in held {
      tab.focus("Hold to heat")
      presser.press(tab, "Hold to heat")
      expect stays_lit(tab)
      presser.release(tab)
      expect not stays_lit(tab)
    }

    tab.press("r")
  }
}

// The browser's menu takes the keys while it's open, and leaves the window its focus.
test "a key that's held is let go when the browser's menu opens, which it doesn't over the picture" {
  tab = open_game()
  tab.key_down("space")
  tab.right_click(css("#scene"))
  expect stays_lit(tab)
  tab.right_click(css("h1"))
  expect not stays_lit(tab)
}

test "the card lets go of a key that's held, and that press leaves the replay as it was" {
  set_time_limit(120s)
  tab = open_hearth(1)
  shrink(tab)
  land_last_speck(tab)
  wait(300ms)
  tab.key_down("space")
  expect becomes_true(1s, () => has_card(tab) or not is_lit(tab))
  expect has_card(tab) and not is_lit(tab)
  wait(1s)
  tab.key_up("space")
  tab.click("Watch")
  wait(2s)
  tab.press("p")
  expect caption(tab) == "Replay paused. Press to carry on." and places(tab) == [66, 0, 54, 0]
}

test "a key that's held into a new round must be pressed again, and a right click doesn't heat" {
  set_time_limit(120s)
  tab = open_hearth(1)
  tab.key_down("space")
  tab.press("r")
  tab.key_repeat("space")
  wait(1s)
  expect not is_lit(tab) and score_line(tab)[3] == "0 / par 6"
  tab.key_up("space")
  tab.key_down("space")
  expect stays_lit(tab)

  choose_level(tab, 2)
  expect not stays_lit(tab) and score_line(tab)[3] == "0 / par 7"
  tab.key_up("space")
  tab.right_click("Hold to heat")
  expect not stays_lit(tab) and score_line(tab)[3] == "0 / par 7"
}
