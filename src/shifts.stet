// The two kinds of shift, and the faults that each one knows.
import ./engine { Part }
import ./gauges { Lie }

pub type Shift = ordinary | master

pub fn Shift.parts(self) -> List<Part> {
  Part.all.filter(part => self is :master or not part.is_subtle)
}

pub fn Shift.lies(self) -> List<Lie> { Lie.all.filter(lie => self is :master or not lie.is_subtle) }
