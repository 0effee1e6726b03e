// The cutter gives the recorded throw away a piece at a time. Asking never changes a score.
import ./throws { Throw }

pub table Hint | label: Str {
  pose         | "Show me the pose"
  aim          | "Copy the arc and axis"
  everything   | "Copy the whole throw"
}

pub fn Hint.next(self) -> Hint {
  if self == :pose { :aim } else { :everything }
}

pub fn Hint.apply(self, aim: Throw, recorded: Throw) -> Throw {
  match self {
    :pose => aim
    :aim => Throw { ..recorded, spin: aim.spin }
    :everything => recorded
  }
}
