import ./hearth { floor_y, heap_limit, wall_distance }
import ./rake { Rake }
import ./round { Round }
import ./score { Score }
import ./speck { Speck }
import ./world { World }

fn play(setup: Setup, routine: Routine, idle_ticks: Size = 0) -> Score {
  var round = Round(setup, ticks: idle_ticks)
  for _ in 0..14 * setup.swing_ticks {
    if round.is_finished() { break }
    round.tick(routine.is_pressing(round.world))
  }

  round.score()
}

fn delayed(presses: [Stretch], delay: F64) -> List<Stretch> {
  presses.map(press => Stretch { from: press.from + delay, to: press.to + delay })
}

test "wherever the heaps lie, the guide earns three stars, whichever swing it's joined on" {
  (design, rake) = (each(Level.all).design(), each(Rake.all))
  idle_ticks = Size(each(0, 1) * design.setup.swing_ticks)
  score = play(design.setup.raked(rake), design.guide.routine(rake), idle_ticks: idle_ticks)
  expect score.stars(design.par) == 3
}

test "raking changes the guide only where the demonstration's timing can't earn three stars" {
  (design, rake) = (each(Level.all).design(), each(Rake.all))
  is_enough = play(design.setup.raked(rake), design.demonstration()).stars(design.par) == 3
  expect (design.guide.routine(rake) == design.demonstration()) == is_enough
}

// A fiftieth of a swing is about 70 milliseconds.
test "a routine still passes if it's played a little early or late, on the heaps that it's for" {
  design = each(Level.all).design()
  guide = design.guide
  rake = each(Rake.all.filter(rake => rake == :usual or guide.routine(rake) != guide.usual))
  delay = each(-0.02, 0.02)
  routine: Routine = match guide.routine(rake) {
    :steady(presses) => :steady(delayed(presses, delay))
    :ash_then_rest(ash, rest) => :ash_then_rest(delayed(ash, delay), delayed(rest, delay))
  }

  expect play(design.setup.raked(rake), routine).earns(:sorted, design.par)
}

test "no hearth can be passed by just holding the button down" {
  design = each(Level.all).design()
  routine = Routine.steady([Stretch { from: 0.0, to: 2.0 }])
  expect play(design.setup.raked(each(Rake.all)), routine).stars(design.par) == 0
}

test "every heap is in reach and has a dish, and the dishes fit side by side" {
  setup = each(Level.all).design().setup
  for heap in setup.heaps {
    expect heap.x.abs() + heap.radius <= heap_limit
    expect setup.dishes.any(dish => dish.kind == heap.kind)
  }

  var free_from = -wall_distance
  for dish in setup.dishes {
    expect free_from <= dish.x - dish.radius and dish.rim_y() < floor_y(dish.x) - 20.0
    free_from = dish.x + dish.radius
  }

  expect free_from <= wall_distance
}

// Whether a speck's position is where a player would look for its place.
fn looks_in_place(speck: Speck, world: World) -> Bool {
  at = speck.position
  match speck.place {
    :hearth => at.x.abs() <= wall_distance and (at.y - floor_y(at.x)).abs() <= 11.0
    :air => at.x.abs() <= wall_distance and 0.0 < at.y <= floor_y(at.x) + 11.0
    :crystal => (at - world.arm.tip()).length() <= 27.0
    :dish(dish) => (at.x - dish.x).abs() <= dish.radius and (at.y - dish.rim_y()).abs() <= 11.0
  }
}

// Waits and presses in turn, for these numbers of ticks, and checks every move of every speck.
fn follow_specks(setup: Setup, lengths: [Int]) {
  var world = World(setup)
  for turn, length in lengths {
    for _ in 0..length {
      before = copy world.specks
      world.tick(turn % 2 == 1)
      for i, speck in world.specks {
        from = before[i].position
        expect looks_in_place(speck, world) and (speck.position - from).length() <= 12.0
        if setup.dishes.any(dish => dish.catches(from, speck.position)) {
          expect speck.place is :dish(_)
        }
      }
    }
  }
}

test "no presses make a speck jump, leave its place or fall through a dish's mouth uncaught" (
  level: Level,
  lengths: [u8; 16],
) {
  setup = level.design().setup
  heaps = setup.heaps.map(heap => Heap { ..heap, count: 6 })
  for rake in Rake.all {
    follow_specks(Setup { ..setup, heaps, rake }, lengths.map(length => Int(length)))
  }
}

// Random presses found these, in which the last press pulls at a speck just as it reaches a rim.
test "a dish takes a speck that comes through its mouth while being pulled back" {
  follow_specks(quick_arm.setup, [72, 328, 140, 35, 17, 62, 79, 53])
  follow_specks(winnowing.setup, [242, 391, 59, 228, 18, 35, 76, 90])
}
