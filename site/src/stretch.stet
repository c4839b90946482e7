// A part of the arm's trip there and back, such as one to press on, or one where the heat was on.

// It lies between two phases of the arm, which run from 0 at the left, through 1 at the right, to 2
// at the left again. It can run on into the next trip, as in 1.8 to 2.3.
pub data Stretch { from: F64, to: F64 }

// The stretch as it's met in its own trip and in the next, where 1.8 to 2.3 is -0.2 to 0.3.
pub fn Stretch.in_each_trip(self) -> [Stretch; 2] {
  [self, Stretch { from: @from - 2.0, to: @to - 2.0 }]
}

pub fn Stretch.covers(self, phase: F64) -> Bool {
  @in_each_trip().any(part => part.from <= phase < part.to)
}
