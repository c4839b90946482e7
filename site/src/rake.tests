import ./levels { Level }
import ./paint/scene { scene_width }
import ./world { Setup, World }

test "raking moves every speck by a twentieth of the picture, and keeps the heaps' shape" {
  setup = each(Level.all).design().setup
  (rake, side) = each((Rake.left, -1.0), (Rake.right, 1.0))
  (usual, raked) = (World(setup).specks, World(setup.raked(rake)).specks)
  expect raked.size == usual.size
  for i, speck in raked {
    expect (speck.kind, speck.weight, speck.spot) == (usual[i].kind, usual[i].weight, usual[i].spot)
    expect speck.position.x == usual[i].position.x + side * scene_width / 20.0
  }
}

test "a dropped speck slides until it's no further from the middle than it lay after raking" {
  start = World(Setup { ..Level.first_ash.design().setup, dishes: [], rake: each(Rake.all) })
  var world = copy start, landings = Map<Int, F64>()

  // The heat stays on, so the load falls as the charge leaks away, and isn't lifted again.
  for tick in 0..4000 {
    world.tick(tick >= 400)
    for i, speck in world.specks {
      if speck.was_dropped and not landings.has(i) { landings[i] = speck.position.x }
    }
  }

  expect landings.count((i, x) => x.abs() > start.specks[i].position.x.abs()) > 20
  for i, landing in landings {
    expected = min(landing.abs(), start.specks[i].position.x.abs())

    // It slides in steps of just under half a unit.
    expect expected - 0.5 < world.specks[i].position.x.abs() <= expected
  }
}
