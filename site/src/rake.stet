// Where a hearth's heaps have been raked to.
import json { Json }

// The shift is in the scene's units, and is a twentieth of the picture's width.
pub table Rake | shift: F64 {
  usual        | 0.0
  left         | -45.0
  right        | 45.0
}

pub Rake is Json

pub fn Rake.next(self) -> Rake {
  match self {
    :usual => :left
    :left => :right
    :right => :usual
  }
}
