import ./hearth { heap_limit }

const mixed = Setup {
  heaps: [
    Heap { kind: :ash, count: 5, radius: 80.0 },
    Heap { kind: :glitter, count: 3, radius: 80.0 },
  ],
  dishes: [Dish { kind: :ash, x: 305.0, radius: 70.0 }],
}

fn run(edit world: World, is_heating: Bool, ticks: Int) {
  for _ in 0..ticks { world.tick(is_heating) }
}

fn clinging(world: World) -> List<Kind> {
  world.specks.filter(speck => speck.place is :crystal).map(speck => speck.kind)
}

test "a cold crystal swings past and lifts nothing" {
  var world = World(mixed)
  run(edit world, false, 2000)
  expect world.specks == World(mixed).specks
}

test "short presses lift only the ash" {
  var world = World(mixed)
  run(edit world, false, 340)
  run(edit world, true, 60)
  run(edit world, false, 70)
  run(edit world, true, 30)
  run(edit world, false, 50)
  expect clinging(world) == List.filled(5, Kind.ash)
}

test "a long press lifts everything, and the glitter is the first to fall" {
  var world = World(mixed)
  run(edit world, false, 250)
  run(edit world, true, 350)
  expect world.tally() == Tally { crystal: 8 }
  run(edit world, false, 70)
  expect clinging(world) == List.filled(5, Kind.ash)
}

test "a crystal that's hot and steady lifts nothing, and lifts again as it cools" {
  var world = World(Setup { ..mixed, dishes: [] })
  run(edit world, true, 8 * 840)
  expect world.tally() == Tally { hearth: 8 }
  run(edit world, false, 540)
  expect world.crystal.charge < 0 and world.tally() == Tally { crystal: 8 }
}

test "one pass lifts only part of a large heap" {
  var world = World(Setup { ..mixed, heaps: [Heap { kind: :ash, count: 120, radius: 90.0 }] })
  run(edit world, false, 250)
  run(edit world, true, 450)
  expect 23 < world.tally().crystal < 67
}

test "after any presses, each speck comes to rest in a dish or within reach" (presses: [u8; 8]) {
  var world = World(Setup { ..mixed, draft: 150.0 })
  for i, length in presses { run(edit world, i % 2 == 1, 2 * Int(length)) }
  run(edit world, false, 3600)
  for speck in world.specks {
    is_in_reach = speck.place is :hearth and speck.position.x.abs() <= heap_limit
    expect is_in_reach or speck.place is :dish(_)
  }
}
