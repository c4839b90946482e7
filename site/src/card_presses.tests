// When a press on the card's buttons counts.
import random
import test_tabs { BoundingBox, BrowserTab, becomes_true, css, wait }
import ./helpers {
  Presser, choose_level, has_card, land_last_speck, open_game, open_hearth, places, pressers,
  save_bests, shrink,
}

with test_tabs

test "on a phone, one tap too many on the heat button doesn't dismiss the card" {
  set_time_limit(120s)
  tab = open_game()
  shrink(tab)
  heat = tab.bounding_box(css("#heat"))
  land_last_speck(tab)
  expect becomes_true(2s, () => has_card(tab))
  card = tab.bounding_box(css(".results"))
  (x, y) = (heat.x + 0.75 * heat.width, heat.y + 0.75 * heat.height)
  tab.finger_down(css(".results"), x - card.x, y - card.y)
  tab.finger_up()
  expect has_card(tab)
}

test "a finger that's heating when the card comes up doesn't dismiss it by lifting" {
  set_time_limit(120s)
  (x, y, hold) = each((284.0, 455.0, 1500ms), (187.0, 443.0, 1500ms), (284.0, 455.0, 2500ms))
  tab = open_hearth(1, device: :touch)
  tab.resize(375, 667)
  land_last_speck(tab)
  wait(500ms)
  heat = tab.bounding_box("Hold to heat")
  tab.finger_down("Hold to heat", x - heat.x, y - heat.y)
  expect not has_card(tab)
  wait(hold)
  tab.finger_up()
  expect has_card(tab) and places(tab) == [0, 0, 0, 120]
  tab.tap("Try again")
  expect not has_card(tab) and places(tab) == [120, 0, 0, 0]
}

// Any of the card's buttons may come up under the player's finger, in a window of some size.
test "the card outlasts any pulse that begins in its first half second, and then takes a click" {
  set_time_limit(120s)
  presser = each(pressers)
  tab = open_game()
  shrink(tab)
  tab.focus("Hold to heat")
  land_last_speck(tab)
  expect becomes_true(2s, () => has_card(tab))
  for _ in 0..4 {
    for label in tab.texts(css(".results button")) {
      presser.press(tab, label)
      presser.release(tab)
      expect has_card(tab)
    }

    wait(125ms)
  }

  presser.press(tab, "Try again")
  wait(1s)
  presser.release(tab)
  expect has_card(tab)

  wait(500ms)
  tab.click("Next hearth")
  expect tab.is_visible("2. Heavy gold") and not has_card(tab)
}

// Begins a press where this button is, or will be once the card comes up.
fn press_at(tab: BrowserTab, presser: Presser, label: Str, button: BoundingBox) {
  target = if has_card(tab) { css(".results") } else { css("main") }
  around = tab.bounding_box(target)
  x = button.x + button.width / 2.0 - around.x
  y = button.y + button.height / 2.0 - around.y
  if presser is :key(_) {
    tab.focus(if has_card(tab) { label } else { "Hold to heat" })
  }

  presser.press(tab, target, x: x, y: y)
}

// A key that's held repeats, and another press may have moved the focus to this button meanwhile.
fn release_on(tab: BrowserTab, presser: Presser, label: Str) {
  if presser is :key(name) and has_card(tab) {
    tab.focus(label)
    tab.key_repeat(name)
  }

  presser.release(tab)
}

// The button that the page has acted on, if any.
fn obeyed(tab: BrowserTab) -> Text? {
  if has_card(tab) { return none }
  if tab.has_text(css(".caption"), "Replay") { return "Watch" }
  if tab.is_visible("2. Heavy gold") { "Next hearth" } else { "Try again" }
}

const card_buttons: List<Text> = ["Watch", "Try again", "Next hearth"]

// Plays a first round, to see where the card's buttons will be after each later one.
fn find_card_buttons(tab: BrowserTab) -> List<BoundingBox> {
  tab.resize(375, 667)
  save_bests(tab)
  land_last_speck(tab)
  wait(2s)
  boxes = card_buttons.map(label => tab.bounding_box(label))
  tab.press("escape")
  boxes
}

// The card comes up 0.9 seconds after the last speck lands.
fn play_until(tab: BrowserTab, card_age: Duration) {
  choose_level(tab, 1)
  tab.press("r")
  land_last_speck(tab)
  wait(900ms + card_age)
}

test "a press counts just if it begins 0.7 seconds or more after the card, however long it's held" {
  set_time_limit(240s)
  number = each(0..pressers.size)
  presser = pressers[number]
  tab = open_hearth(1, device: :touch)
  boxes = find_card_buttons(tab)
  var rng = random.new(u64(number))
  for turn, began in [-100ms * rng.between(1, 8), 600ms, 700ms] {
    button = (number + turn) % card_buttons.size
    label = card_buttons[button]
    play_until(tab, began)
    press_at(tab, presser, label, boxes[button])
    wait(100ms * rng.between(16, 40))
    release_on(tab, presser, label)
    expect obeyed(tab) == if began >= 700ms { some(label) } else { none }
    tab.press("escape")
  }
}

test "several early presses at once leave the card up, in whatever order they end" {
  set_time_limit(240s)
  tab = open_hearth(1, device: :touch)
  boxes = find_card_buttons(tab)
  var rng = random.new(1), order = copy pressers
  for i, label in card_buttons {
    play_until(tab, -300ms)
    rng.shuffle(edit order)
    for presser in order {
      press_at(tab, presser, label, boxes[i])
      wait(300ms)
    }

    rng.shuffle(edit order)
    for presser in order {
      wait(500ms)
      release_on(tab, presser, label)
      expect obeyed(tab) is none
    }

    tab.tap(label)
    expect obeyed(tab) == label
  }
}

test "a tap that the card ignores doesn't leave its button for the next pulse on Space to press" {
  set_time_limit(120s)
  tab = open_hearth(1)
  shrink(tab)
  play_until(tab, 100ms)
  tab.tap("Try again")
  wait(1s)
  tab.press("space")
  expect obeyed(tab) is none
}
