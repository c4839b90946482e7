// A way to play a level by timing alone, as a person would.
import ./stretch { Stretch }
import ./world { World }

// The presses repeat on each trip. A mixed heap can have other presses until its ash has gone.
pub data Routine { presses: List<Stretch>, for_ash: List<Stretch> = [] }

pub fn Routine.presses_for(self, world: World) -> [Stretch] {
  has_ash = world.specks.any(speck => speck.kind == :ash and speck.place is not :dish(_))
  if has_ash and not @for_ash.is_empty() { @for_ash } else { @presses }
}

pub fn Routine.is_pressing(self, world: World) -> Bool {
  phase = world.arm.phase()
  @presses_for(world).any(press => press.covers(phase))
}
