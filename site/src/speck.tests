const weight = 170_000
const overhead = Vector { x: 0.0, y: 534.0 }
const ash_dish = Dish { kind: :ash, x: 300.0, radius: 60.0 }

fn run(edit speck: Speck, pull: Int, tip: Vector = overhead, draft: F64 = 0.0, ticks: Int = 240) {
  for _ in 0..ticks {
    speck.tick(Forces { tip, pull, reach: 80.0, draft }, [ash_dish])
  }
}

// A speck that has been lifted, and is held still at `tip`.
fn held_at(tip: Vector, kind: Kind = :ash) -> Speck {
  var speck = Speck(kind, weight, 10.0, Vector {})
  run(edit speck, weight + 1)
  run(edit speck, weight + 1, tip: tip)
  speck
}

test "a pull that only equals the weight neither lifts a speck nor holds it" {
  var speck = Speck(:ash, weight, 0.0, Vector {})
  run(edit speck, weight)
  expect speck.place is :hearth and not speck.was_dropped
  run(edit speck, weight + 1)
  expect speck.place is :crystal
  run(edit speck, weight, ticks: 1)
  expect speck.place is :air
  run(edit speck, weight)
  expect speck.place is :hearth and speck.was_dropped
}

test "at twice the reach, it takes sixteen times the pull" {
  var speck = Speck(:ash, weight, 0.0, Vector {})
  tip = Vector { y: 596.0 - 160.0 }
  run(edit speck, 16 * weight, tip: tip)
  expect speck.place is :hearth
  run(edit speck, 16 * weight + 1, tip: tip)
  expect speck.place is :crystal
}

test "a speck that hops and never reaches the crystal hasn't been dropped" {
  var speck = Speck(:ash, weight, 0.0, Vector {})
  run(edit speck, weight + 1, ticks: 10)
  expect speck.place is :air
  run(edit speck, 0)
  expect speck.place is :hearth and not speck.was_dropped
}

test "a speck that's let go over a dish stays there, whether or not it belongs" {
  kind = each(Kind.ash, Kind.glitter)
  tip = Vector { x: 300.0, y: 430.0 }
  var speck = held_at(tip, kind: kind)
  run(edit speck, 0, tip: tip)
  run(edit speck, 100 * weight, tip: tip)
  expect speck.place == :dish(ash_dish) and not speck.was_dropped
  expect speck.is_sorted() == (kind == :ash) and speck.is_stray() == (kind == :glitter)
}

test "a speck that overshoots the dish slides back to where it can be reached" {
  var speck = held_at(Vector { x: 380.0, y: 430.0 })
  run(edit speck, 0, ticks: 1200)
  expect speck.place is :hearth and speck.was_dropped
  expect 9.0 < speck.position.x <= 10.0
}

test "a draft carries ash more than twice as far as glitter" {
  tip = Vector { y: 430.0 }
  var ash = held_at(tip), glitter = held_at(tip, kind: :glitter)
  while ash.place is not :hearth { run(edit ash, 0, draft: -100.0, ticks: 1) }
  while glitter.place is not :hearth { run(edit glitter, 0, draft: -100.0, ticks: 1) }
  expect ash.position.x < 2.0 * glitter.position.x < 0.0
}

test "a speck can be caught just after it slips, but not once it's well on its way" {
  var caught = held_at(overhead), missed = held_at(overhead)
  run(edit caught, 0, ticks: 40)
  run(edit missed, 0, ticks: 50)
  run(edit caught, 2 * weight)
  run(edit missed, 2 * weight)
  expect caught.place is :crystal and not caught.was_dropped
  expect missed.place is :crystal and missed.was_dropped
}
