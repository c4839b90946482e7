// The things that a speck can land on: the hearth, which is a shallow basin, and the dishes over
// it.
import ./arm { arm_length, pivot }
import ./crystal { point }
import ./vector { Vector }

// Weights are on the scale of the crystal's pull. Drag is how quickly the air slows a falling
// speck.
pub table Kind | label: Str | lightest: Int | heaviest: Int | drag: F64 {
  ash          | "Ash"      | 14 * point    | 20 * point    | 4.5
  glitter      | "Glitter"  | 52 * point    | 60 * point    | 1.2
}

// Nothing gets past the fireplace's walls, which are this far each way.
pub const wall_distance = 392.0

pub fn floor_y(x: F64) -> F64 { 596.0 - x * x / 2400.0 }

pub data Dish { kind: Kind, x: F64, radius: F64 }

// Each dish stands as high as it can while the crystal still clears its inner rim.
pub fn Dish.rim_y(self) -> F64 {
  inner_x = @x.abs() - @radius
  pivot.y + ((arm_length + 34.0).powi(2) - inner_x * inner_x).sqrt()
}

// Whether a speck that makes this move comes down through the dish's mouth.
pub fn Dish.catches(self, from: Vector, to: Vector) -> Bool {
  // It takes nothing from beside it, from under its rim, or from the air above.
  spec is_beside = to.x - @x < -@radius or to.x - @x > @radius
  claim if is_beside or from.y >= @rim_y() or to.y < @rim_y() { not result }

  // And it takes everything else that crosses its rim.
  claim if -@radius <= to.x - @x <= @radius and from.y < @rim_y() <= to.y { result }

  (to.x - @x).abs() <= @radius and from.y < @rim_y() <= to.y
}
