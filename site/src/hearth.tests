// Until it's raked, no heap may lie further than this from the middle, so that the crystal can
// reach it.
pub const heap_limit = 105.0

const dish = Dish { kind: :ash, x: -300.0, radius: 60.0 }

fn catches(x: F64, from_y: F64, to_y: F64) -> Bool {
  dish.catches(Vector { x, y: from_y }, Vector { x, y: to_y })
}

test "a dish catches only what falls through its mouth" {
  expect dish.rim_y().round() == 510.0
  expect catches(-241.0, 505.0, 515.0) and catches(-359.0, 505.0, 515.0)
  expect not catches(-239.0, 505.0, 515.0) and not catches(-361.0, 505.0, 515.0)
  expect not catches(-300.0, 490.0, 500.0) and not catches(-300.0, 520.0, 530.0)
  expect not catches(-300.0, 515.0, 505.0)
}
