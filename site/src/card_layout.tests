// How the card fits its window.
import random
import test_tabs { BoundingBox, BrowserTab, becomes_true, css }
import ./helpers { Device, draw_length, open_hearth, play_pulses, shrink, sweep, sweep_as_practice }

with test_tabs

fn is_inside(inner: BoundingBox, outer: BoundingBox) -> Bool {
  outer.x <= inner.x
    and inner.x + inner.width <= outer.x + outer.width
    and outer.y <= inner.y
    and inner.y + inner.height <= outer.y + outer.height
}

// Whether the verdict and every button show whole in a window of this size.
fn card_fits(tab: BrowserTab, width: Int, height: Int) -> Bool {
  tab.resize(width, height)
  card = tab.bounding_box(css(".results"))
  is_inside(card, BoundingBox { x: 0.0, y: 0.0, width: F64(width), height: F64(height) })
    and tab.bounding_boxes(css("#verdict, .results button")).all(box => is_inside(box, card))
}

const sideways_phones: List<(Int, Int)> = [(480, 260), (568, 320), (667, 375), (844, 390)]

test "on a phone held sideways, the card shows its verdict and its buttons" {
  set_time_limit(120s)
  tab = open_hearth(2, device: each(Device.all))
  tab.resize(568, 320)
  sweep(tab, 3)
  expect tab.is_visible("A master ash puller") and tab.is_visible("New best")
  expect tab.texts(css(".results button")) == ["Watch", "Try again", "Next hearth"]
  expect tab.is_visible("5 swings. Par is 7.")
  for (width, height) in sideways_phones { expect card_fits(tab, width, height) }
}

// Whether scrolling brings each line of the rest into the space between the verdict and the
// buttons.
fn card_can_be_read(tab: BrowserTab) -> Bool {
  lines = css(".results :is(p, li)")
  tab.scroll_by(css(".results ul"), 0.0, 1000.0)
  last = tab.bounding_boxes(lines).last() else panic("the stars are always listed")
  bottom = tab.bounding_box(css(".results footer")).y
  tab.scroll_by(css(".results ul"), 0.0, -1000.0)
  verdict = tab.bounding_box(css("#verdict"))
  top = verdict.y + verdict.height
  last.y + last.height <= bottom
    and tab.bounding_boxes(lines).all(line => line.y >= top and line.height <= bottom - top)
    and not tab.overflows_horizontally(css(".results, .results > *"))
}

table Ending | hearth: Int | words: Str {
  new_best   | 2           | "New best"
  practice   | 2           | "You went back"
  no_star    | 3           | "Try “Show me”"
  last       | 7           | "That was the last hearth"
}

fn Ending.reach(self, tab: BrowserTab) {
  match self {
    :new_best => sweep(tab, 3)
    :practice => sweep_as_practice(tab)
    :no_star => sweep(tab, 4)
    :last => play_pulses(tab, [(1s, 400ms), (4600ms, 400ms), (1700ms, 1100ms), (3900ms, 1100ms)])
  }

  expect becomes_true(5s, () => tab.has_text(css(".results"), @words))
}

test "every kind of card fits and can be read, from 320 by 480 or 480 by 260 upward" {
  set_time_limit(240s)
  (ending, device) = (each(Ending.all), each(Device.all))
  tab = open_hearth(ending.hearth, device: device)
  shrink(tab)
  ending.reach(tab)

  var rng = random.new(u64(2 * Int(ending) + Int(device))), sizes = sideways_phones + [(320, 480)]
  for (least_width, least_height) in [(320, 480), (480, 260), (480, 260), (480, 260)] {
    sizes.push((draw_length(edit rng, least_width), draw_length(edit rng, least_height)))
  }

  for (width, height) in sizes {
    expect card_fits(tab, width, height) and card_can_be_read(tab)
  }
}
