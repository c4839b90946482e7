// The arm swings at its own pace, and the player has no say in it.
import math { pi }
import ./vector { Vector }

pub const pivot = Vector { x: 0.0, y: 44.0 }
pub const arm_length = 490.0
pub const widest_angle = 0.715

// A swing is one crossing from end to end. The first begins at the left.
pub data Arm { swing_ticks: Int, ticks: Int = 0 } where swing_ticks > 0

// How far the arm is through a trip there and back: 0 at the left, 1 at the right, and then up
// to 2.
pub fn Arm.phase(self) -> F64 { F64(@ticks % (2 * @swing_ticks)) / F64(@swing_ticks) }

pub fn Arm.is_turning(self) -> Bool { @ticks % @swing_ticks == 0 }

// The angle from straight down, in radians. It's positive to the right.
pub fn Arm.angle(self) -> F64 { angle_at(@phase()) }
pub fn angle_at(phase: F64) -> F64 { -widest_angle * (pi * phase).cos() }

// The middle of the crystal's bare end, which is where specks are drawn to.
pub fn Arm.tip(self) -> Vector {
  angle = @angle()
  pivot + Vector { x: angle.sin(), y: angle.cos() } * arm_length
}

// Finds a point that's fixed to the crystal. The offset's y runs along the arm, and its x across.
pub fn beside_tip(tip: Vector, offset: Vector) -> Vector {
  along = (tip - pivot) / arm_length
  tip + along * offset.y + Vector { x: along.y, y: -along.x } * offset.x
}
