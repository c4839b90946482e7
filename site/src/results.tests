import random
import test_tabs { BoundingBox, BrowserTab, becomes_true, css, wait }
import ./helpers {
  Device, Presser, choose_level, draw_length, has_card, hold_space, land_last_speck, open_game,
  open_hearth, places, play_pulses, pressers, save_bests, score_line, shrink, stars_on_tabs,
  stays_lit, sweep,
}

with test_tabs

test "a swept hearth earns its stars, which outlast a reload" {
  set_time_limit(120s)
  tab = open_game()
  sweep(tab, 3)
  expect tab.texts(css(".results .earned strong")) == ["Sorted", "Clean", "Swift"]
  expect tab.is_visible("A master ash puller")

  // The cooling crystal lifts a few specks on the way back, and doesn't get them all to a dish.
  dropped = score_line(tab)[2]
  expect score_line(tab)[3] == "6 / par 6"
  expect tab.texts(css(".results small")) == [
    "120 of 120 in the right dish. It takes 96 to earn any star.",
    "{dropped} dropped and 0 in the wrong dish. Up to 8 in all is clean.",
    "6 swings. Par is 6.",
  ]
  tab.press_in("Next hearth", "space")
  expect tab.is_visible("2. Heavy gold") and places(tab) == [80, 0, 0, 0]
  tab.key_down("space")
  expect stays_lit(tab)
  tab.key_up("space")
  tab.reload()
  expect stars_on_tabs(tab) == [3, 0, 0, 0, 0, 0, 0] and tab.is_visible("2. Heavy gold")
}

test "a messy round earns less, and leaves a better one standing" {
  set_time_limit(120s)
  tab = open_game()
  tab.store(:local, "progress", `{"best":{"first_ash":3}}`)
  wait(1s)
  hold_space(tab, 300ms)
  wait(5700ms)
  sweep(tab, 3)
  expect tab.texts(css(".results .earned strong")) == ["Sorted"]
  expect tab.is_visible("The hearth is swept")
  tab.press("escape")
  wait(2s)
  expect tab.count(css(".results")) == 0 and stars_on_tabs(tab)[0] == 3
}

// Clears the sixth hearth in five swings, each of which takes four seconds.
fn sweep_two_stops(tab: BrowserTab) {
  for _ in 0..3 {
    play_pulses(tab, [(1400ms, 1s), (500ms, 300ms), (4100ms, 300ms)])
    wait(400ms)
  }
}

test "at par and one swing over, the card's stars are saved, and for that hearth alone" {
  set_time_limit(120s)
  (swings, stars, listed, heading) = each(
    (9, 3, "Sorted Clean Swift", "A master ash puller"),
    (10, 2, "Sorted Clean", "Neatly done"),
  )

  tab = open_game()
  shrink(tab)
  choose_level(tab, 6)

  // An early tap starts the count, and the sweep begins after six swings.
  wait(4s * (11 - swings) + 100ms)
  hold_space(tab, 100ms)
  wait(4s * (swings - 5) - 200ms)

  // Meanwhile another tab earns stars, which this one doesn't hear of and mustn't overwrite.
  tab.store(:local, "progress", `{"best":{"heavy_gold":2,"two_stops":1}}`, is_heard: false)
  sweep_two_stops(tab)

  expect tab.texts(css(".results small"))[2] == "{swings} swings. Par is 9."
  expect tab.texts(css(".results .earned strong")).join(" ") == listed
  expect tab.is_visible(heading)
  tab.reload()
  expect stars_on_tabs(tab) == [0, 2, 0, 0, 0, stars, 0]
}

test "everything in one dish is a fail, and a late pulse doesn't dismiss the card" {
  set_time_limit(120s)
  tab = open_game()
  choose_level(tab, 3)
  sweep(tab, 4)
  tab.press("space")
  expect tab.is_visible("Too many in the wrong dish")
  expect tab.texts(css(".results button")) == ["Watch", "Try again"]
  tab.click("Try again")
  expect places(tab) == [100, 0, 0, 0] and stars_on_tabs(tab).sum() == 0
}

test "on a phone, one tap too many on the heat button doesn't dismiss the card" {
  set_time_limit(120s)
  tab = open_game()
  shrink(tab)
  heat = tab.bounding_box(css("#heat"))
  land_last_speck(tab)
  expect becomes_true(2s, () => has_card(tab))
  card = tab.bounding_box(css(".results"))
  (x, y) = (heat.x + 0.75 * heat.width, heat.y + 0.75 * heat.height)
  tab.finger_down(css(".results"), x - card.x, y - card.y)
  tab.finger_up()
  expect has_card(tab)
}

test "a finger that's heating when the card comes up doesn't dismiss it by lifting" {
  set_time_limit(120s)
  (x, y, hold) = each((284.0, 455.0, 1500ms), (187.0, 443.0, 1500ms), (284.0, 455.0, 2500ms))
  tab = open_hearth(1, device: :touch)
  tab.resize(375, 667)
  land_last_speck(tab)
  wait(500ms)
  heat = tab.bounding_box("Hold to heat")
  tab.finger_down("Hold to heat", x - heat.x, y - heat.y)
  expect not has_card(tab)
  wait(hold)
  tab.finger_up()
  expect has_card(tab) and places(tab) == [0, 0, 0, 120]
  tab.tap("Try again")
  expect not has_card(tab) and places(tab) == [120, 0, 0, 0]
}

// Any of the card's buttons may come up under the player's finger, in a window of some size.
test "the card outlasts any pulse that begins in its first half second, and then takes a click" {
  set_time_limit(120s)
  presser = each(pressers)
  tab = open_game()
  shrink(tab)
  tab.focus("Hold to heat")
  land_last_speck(tab)
  expect becomes_true(2s, () => has_card(tab))
  for _ in 0..4 {
    for label in tab.texts(css(".results button")) {
      presser.press(tab, label)
      presser.release(tab)
      expect has_card(tab)
    }

    wait(125ms)
  }

  presser.press(tab, "Try again")
  wait(1s)
  presser.release(tab)
  expect has_card(tab)

  wait(500ms)
  tab.click("Next hearth")
  expect tab.is_visible("2. Heavy gold") and not has_card(tab)
}

// Begins a press where this button is, or will be once the card comes up.
fn press_at(tab: BrowserTab, presser: Presser, label: Str, button: BoundingBox) {
  target = if has_card(tab) { css(".results") } else { css("main") }
  around = tab.bounding_box(target)
  x = button.x + button.width / 2.0 - around.x
  y = button.y + button.height / 2.0 - around.y
  if presser is :key(_) {
    tab.focus(if has_card(tab) { label } else { "Hold to heat" })
  }

  presser.press(tab, target, x: x, y: y)
}

// A key that's held repeats, and another press may have moved the focus to this button meanwhile.
fn release_on(tab: BrowserTab, presser: Presser, label: Str) {
  if presser is :key(name) and has_card(tab) {
    tab.focus(label)
    tab.key_repeat(name)
  }

  presser.release(tab)
}

// The button that the page has acted on, if any.
fn obeyed(tab: BrowserTab) -> Text? {
  if has_card(tab) { return none }
  if tab.has_text(css(".caption"), "Replay") { return "Watch" }
  if tab.is_visible("2. Heavy gold") { "Next hearth" } else { "Try again" }
}

const card_buttons: List<Text> = ["Watch", "Try again", "Next hearth"]

// Plays a first round, to see where the card's buttons will be after each later one.
fn find_card_buttons(tab: BrowserTab) -> List<BoundingBox> {
  tab.resize(375, 667)
  save_bests(tab)
  land_last_speck(tab)
  wait(2s)
  boxes = card_buttons.map(label => tab.bounding_box(label))
  tab.press("escape")
  boxes
}

// The card comes up 0.9 seconds after the last speck lands.
fn play_until(tab: BrowserTab, card_age: Duration) {
  choose_level(tab, 1)
  tab.press("r")
  land_last_speck(tab)
  wait(900ms + card_age)
}

test "a press counts just if it begins 0.7 seconds or more after the card, however long it's held" {
  set_time_limit(240s)
  number = each(0..pressers.size)
  presser = pressers[number]
  tab = open_hearth(1, device: :touch)
  boxes = find_card_buttons(tab)
  var rng = random.new(u64(number))
  for turn, began in [-100ms * rng.between(1, 8), 600ms, 700ms] {
    button = (number + turn) % card_buttons.size
    label = card_buttons[button]
    play_until(tab, began)
    press_at(tab, presser, label, boxes[button])
    wait(100ms * rng.between(16, 40))
    release_on(tab, presser, label)
    expect obeyed(tab) == if began >= 700ms { some(label) } else { none }
    tab.press("escape")
  }
}

test "several early presses at once leave the card up, in whatever order they end" {
  set_time_limit(240s)
  tab = open_hearth(1, device: :touch)
  boxes = find_card_buttons(tab)
  var rng = random.new(1), order = copy pressers
  for i, label in card_buttons {
    play_until(tab, -300ms)
    rng.shuffle(edit order)
    for presser in order {
      press_at(tab, presser, label, boxes[i])
      wait(300ms)
    }

    rng.shuffle(edit order)
    for presser in order {
      wait(500ms)
      release_on(tab, presser, label)
      expect obeyed(tab) is none
    }

    tab.tap(label)
    expect obeyed(tab) == label
  }
}

test "a tap that the card ignores doesn't leave its button for the next pulse on Space to press" {
  set_time_limit(120s)
  tab = open_hearth(1)
  shrink(tab)
  play_until(tab, 100ms)
  tab.tap("Try again")
  wait(1s)
  tab.press("space")
  expect obeyed(tab) is none
}

fn is_inside(inner: BoundingBox, outer: BoundingBox) -> Bool {
  outer.x <= inner.x
    and inner.x + inner.width <= outer.x + outer.width
    and outer.y <= inner.y
    and inner.y + inner.height <= outer.y + outer.height
}

// Whether the verdict and every button show whole in a window of this size.
fn card_fits(tab: BrowserTab, width: Int, height: Int) -> Bool {
  tab.resize(width, height)
  card = tab.bounding_box(css(".results"))
  is_inside(card, BoundingBox { x: 0.0, y: 0.0, width: F64(width), height: F64(height) })
    and tab.bounding_boxes(css("#verdict, .results button")).all(box => is_inside(box, card))
}

const sideways_phones: List<(Int, Int)> = [(480, 260), (568, 320), (667, 375), (844, 390)]

test "on a phone held sideways, the card shows its verdict and its buttons" {
  set_time_limit(120s)
  tab = open_hearth(2, device: each(Device.all))
  tab.resize(568, 320)
  sweep(tab, 3)
  expect tab.is_visible("A master ash puller") and tab.is_visible("New best")
  expect tab.texts(css(".results button")) == card_buttons
  expect tab.is_visible("5 swings. Par is 7.")
  for (width, height) in sideways_phones { expect card_fits(tab, width, height) }
}

// Whether scrolling brings each line of the rest into the space between the verdict and the
// buttons.
fn card_can_be_read(tab: BrowserTab) -> Bool {
  lines = css(".results :is(p, li)")
  tab.scroll_by(css(".results ul"), 0.0, 1000.0)
  last = tab.bounding_boxes(lines).last() else panic("the stars are always listed")
  bottom = tab.bounding_box(css(".results footer")).y
  tab.scroll_by(css(".results ul"), 0.0, -1000.0)
  verdict = tab.bounding_box(css("#verdict"))
  top = verdict.y + verdict.height
  last.y + last.height <= bottom
    and tab.bounding_boxes(lines).all(line => line.y >= top and line.height <= bottom - top)
    and not tab.overflows_horizontally(css(".results, .results > *"))
}

table Ending | hearth: Int | words: Str {
  new_best   | 2           | "New best"
  practice   | 2           | "You went back"
  no_star    | 3           | "Try “Show me”"
  last       | 7           | "That was the last hearth"
}

fn Ending.reach(self, tab: BrowserTab) {
  match self {
    :new_best => sweep(tab, 3)
    :practice => {
      sweep(tab, 1)
      for key in ["b", "p"] { tab.press(key) }
      wait(3500ms)
      sweep(tab, 3)
    }
    :no_star => sweep(tab, 4)
    :last => play_pulses(tab, [(1s, 400ms), (4600ms, 400ms), (1700ms, 1100ms), (3900ms, 1100ms)])
  }

  expect becomes_true(5s, () => tab.has_text(css(".results"), @words))
}

test "every kind of card fits and can be read, from 320 by 480 or 480 by 260 upward" {
  set_time_limit(240s)
  (ending, device) = (each(Ending.all), each(Device.all))
  tab = open_hearth(ending.hearth, device: device)
  shrink(tab)
  ending.reach(tab)

  var rng = random.new(u64(2 * Int(ending) + Int(device))), sizes = sideways_phones + [(320, 480)]
  for (least_width, least_height) in [(320, 480), (480, 260), (480, 260), (480, 260)] {
    sizes.push((draw_length(edit rng, least_width), draw_length(edit rng, least_height)))
  }

  for (width, height) in sizes {
    expect card_fits(tab, width, height) and card_can_be_read(tab)
  }
}

test "a demonstration earns nothing" {
  set_time_limit(120s)
  tab = open_game()
  tab.click("Show me")
  wait(15s)
  expect places(tab)[3] == 120 and tab.count(css(".results")) == 0
  expect stars_on_tabs(tab).sum() == 0
}

test "the page opens at the first hearth if what was saved can't be read" {
  tab = open_game()
  tab.store(:local, "progress", "soot")
  tab.reload()
  expect tab.is_visible("1. First ash") and stars_on_tabs(tab).sum() == 0
}

// Stars are saved under the names of Level's cases, and check doesn't notice if one is renamed.
test "a save from an earlier visit keeps its stars on every hearth" {
  tab = open_game()
  save = `{"best":{"first_ash":3,"heavy_gold":2,"two_heaps":1,"light_touch":3,`
    + `"winnowing":1,"two_stops":3,"quick_arm":2}}`
  tab.store(:local, "progress", save)
  tab.reload()
  expect stars_on_tabs(tab) == [3, 2, 1, 3, 1, 3, 2] and tab.is_visible("1. First ash")
}

test "a saved number of stars that no round could earn counts as none" {
  tab = open_game()
  tab.store(:local, "progress", `{"best":{"first_ash":-1,"heavy_gold":99,"two_heaps":2}}`)
  tab.reload()
  expect tab.is_visible("1. First ash") and stars_on_tabs(tab) == [0, 0, 2, 0, 0, 0, 0]
}

test "the guide costs no stars" {
  set_time_limit(120s)
  tab = open_game()
  tab.click("Show me")
  tab.click("Start over")
  sweep(tab, 3)
  expect stars_on_tabs(tab)[0] == 3
}
