// A way to play a level by timing alone, as a person would.
import ./world { World }

// The button is held between these two phases of the arm, which run from 0 at the left, through 1
// at the right, to 2 at the left again. A press can run on into the next trip, as in 1.8 to 2.3.
pub data Press { from: F64, to: F64 }

// The presses repeat on each trip. A mixed heap can have other presses until its ash has gone.
pub data Routine { presses: List<Press>, for_ash: List<Press> = [] }

pub fn Routine.presses_for(self, world: World) -> [Press] {
  has_ash = world.specks.any(speck => speck.kind == :ash and speck.place is not :dish(_))
  if has_ash and not @for_ash.is_empty() { @for_ash } else { @presses }
}

pub fn Routine.is_pressing(self, world: World) -> Bool {
  phase = world.arm.phase()
  @presses_for(world).any(press => press.from <= phase < press.to or phase + 2.0 < press.to)
}
