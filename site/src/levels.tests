import ./hearth { bed_radius, floor_y, wall_distance }
import ./round { Round }
import ./score { Score }

fn play(setup: Setup, routine: Routine) -> Score {
  var round = Round(setup)
  for _ in 0..14 * setup.swing_ticks {
    if round.is_finished() { break }
    round.tick(routine.is_pressing(round.world))
  }

  round.score()
}

fn delayed(presses: [Press], delay: F64) -> List<Press> {
  presses.map(press => Press { from: press.from + delay, to: press.to + delay })
}

test "every hearth's routine earns all three stars" {
  design = each(Level.all).design()
  expect play(design.setup, design.routine).stars(design.par) == 3
}

// A fiftieth of a swing is about 70 milliseconds.
test "a routine still passes if it's played a little early or late" {
  design = each(Level.all).design()
  delay = each(-0.02, 0.02)
  routine = Routine {
    presses: delayed(design.routine.presses, delay),
    for_ash: delayed(design.routine.for_ash, delay),
  }

  expect play(design.setup, routine).earns(:sorted, design.par)
}

test "no hearth can be passed by just holding the button down" {
  design = each(Level.all).design()
  routine = Routine { presses: [Press { from: 0.0, to: 2.0 }] }
  expect play(design.setup, routine).stars(design.par) == 0
}

test "every heap is in reach and has a dish, and the dishes fit side by side" {
  setup = each(Level.all).design().setup
  for heap in setup.heaps {
    expect heap.x.abs() + heap.radius <= bed_radius
    expect setup.dishes.any(dish => dish.kind == heap.kind)
  }

  var free_from = -wall_distance
  for dish in setup.dishes {
    expect free_from <= dish.x - dish.radius and dish.rim_y() < floor_y(dish.x) - 20.0
    free_from = dish.x + dish.radius
  }

  expect free_from <= wall_distance
}
