// Ways to play a hearth by timing alone, as a person would.
import ./rake { Rake }
import ./stretch { Stretch }
import ./world { World }

// Where to press on each trip. `ash_then_rest` changes over once all the ash is in the dishes.
pub type Routine =
  | steady(List<Stretch>)
  | ash_then_rest(for_ash: List<Stretch>, for_rest: List<Stretch>)

pub fn Routine.presses_for(self, world: World) -> [Stretch] {
  match self {
    :steady(presses) => presses
    :ash_then_rest(for_ash, for_rest) => {
      has_ash = world.specks.any(speck => speck.kind == :ash and speck.place is not :dish(_))
      if has_ash { for_ash } else { for_rest }
    }
  }
}

pub fn Routine.is_pressing(self, world: World) -> Bool {
  phase = world.arm.phase()
  @presses_for(world).any(press => press.covers(phase))
}

// A way to earn every star, wherever the heaps lie. A raked position has a routine of its own only
// if the usual one would leave specks behind there.
pub data Guide { usual: Routine, left: Routine? = none, right: Routine? = none }

pub fn Guide.routine(self, rake: Rake) -> Routine {
  match rake {
    :usual => @usual
    :left => @left else @usual
    :right => @right else @usual
  }
}
