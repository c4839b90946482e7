import test_tabs { TestColor }
import ../helpers { Twins, is_ash_gray, open_twins, scene_color }

with test_tabs

type Look = gray | gold | red
type Step = heat(Duration) | cool(Duration)

fn look_of(color: TestColor) -> Look? {
  if is_ash_gray(color) { return :gray }
  if color.a < 255 or color.r < 225 or color.r < color.b + 30 { return none }
  hue = 60 * (color.g - color.b) / (color.r - color.b)
  match hue {
    0..=4 => :red
    42..=46 => :gold
    else => none
  }
}

fn look_at(twins: Twins, at: Vector) -> Look? { look_of(scene_color(twins.tab, at.x, at.y)) }

fn proper_look(speck: Speck) -> Look {
  if speck.place is :dish(dish) and dish.kind != speck.kind { return :red }
  if speck.kind == :ash { :gray } else { :gold }
}

// A speck may be under one of another color. On the hearth, it may also be behind a dish or in the
// crystal's glow.
fn is_in_plain_view(speck: Speck, twins: Twins) -> Bool {
  world = twins.round.world
  is_shaded = speck.position.x.abs() > 160.0 or (speck.position - world.arm.tip()).length() < 180.0
  is_covered = world.specks.any(other => {
    proper_look(other) != proper_look(speck) and (other.position - speck.position).length() < 12.0
  })

  not is_covered and not (speck.place is :hearth and is_shaded)
}

fn describe(speck: Speck) -> Text {
  place = match speck.place {
    :hearth => if speck.was_dropped { "dropped" } else { "lying" }
    :air => "flying"
    :crystal => "clinging"
    :dish(_) => if speck.is_stray() { "stray" } else { "sorted" }
  }

  "{place} {speck.kind.name}"
}

// After each step, looks for every speck that's in plain view. Returns the sorts that it saw.
fn watch(edit twins: Twins, steps: [Step]) -> List<Text> {
  var seen = List<Text>()
  for step in steps {
    match step {
      :heat(time) => twins.run(true, time)
      :cool(time) => twins.run(false, time)
    }

    for speck in twins.round.world.specks {
      if not is_in_plain_view(speck, twins) { continue }
      sort = describe(speck)
      expect (sort, look_at(twins, speck.position)) == (sort, some(proper_look(speck)))
      if not seen.has(sort) { seen.push(sort) }
    }
  }

  seen.sorted()
}

test "ash is drawn gray and glitter gold, in each of the four places, and none is left behind" {
  set_time_limit(120s)
  var twins = open_twins(:two_heaps)
  starts = twins.round.world.specks.map(speck => speck.position)
  expect watch(edit twins, [:cool(100ms)]) == ["lying ash", "lying glitter"]

  going_left = watch(edit twins, [:cool(5200ms), :heat(700ms), :cool(700ms), :cool(1500ms)])
  expect going_left == ["clinging ash", "flying ash", "lying glitter", "sorted ash"]

  going_right = watch(edit twins, [:heat(1600ms), :cool(300ms), :cool(600ms)])
  expect going_right
    == ["clinging glitter", "flying glitter", "lying glitter", "sorted ash", "sorted glitter"]

  _ = watch(edit twins, [:cool(4500ms), :heat(1600ms), :cool(900ms)])
  expect twins.round.is_finished()
  for start in starts { expect look_at(twins, start) is none }
}

test "either kind turns red in the wrong dish, and dropped ash is drawn on the hearth again" {
  set_time_limit(120s)
  var twins = open_twins(:two_heaps)
  twins.run(false, 1200ms)
  expect watch(edit twins, [:heat(400ms), :cool(2s), :cool(800ms)]).has("dropped ash")
  expect watch(edit twins, [:heat(1800ms), :cool(2200ms)]).has("stray glitter")
  expect watch(edit twins, [:heat(1400ms), :cool(1500ms)]).has("stray ash")
}
