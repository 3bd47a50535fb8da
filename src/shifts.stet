// The two kinds of shift, and the faults that each one knows.
import ./engine { Part }
import ./gauges { Lie }

// `heading` is what the header calls a fare.
pub table Shift | heading: Str {
  ordinary      | "Fare"
  master        | "Master"
}

pub fn Shift.parts(self) -> List<Part> {
  Part.all.filter(part => self is :master or not part.is_subtle)
}

pub fn Shift.lies(self) -> List<Lie> { Lie.all.filter(lie => self is :master or not lie.is_subtle) }
