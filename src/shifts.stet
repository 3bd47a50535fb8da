// What a shift is: its five fares, its score, and the faults and the least money of each kind.
import ./engine { Part }
import ./faults { Faults }
import ./gauges { Lie }

// `heading` is what the header calls a fare. No bill takes a fare below `least_fuel`, which pays
// for three streets and then Rev it, or for a master, Idle and Engine off. With less, some taxis
// would leave the player guessing.
pub table Shift | heading: Str | least_fuel: Size {
  ordinary      | "Fare"       | 9
  master        | "Master"     | 12
}

// The parts and the lies that a shift's notebook lists.
pub fn Shift.parts(self) -> List<Part> {
  Part.all.filter(part => self is :master or not part.is_subtle)
}

pub fn Shift.lies(self) -> List<Lie> { Lie.all.filter(lie => self is :master or not lie.is_subtle) }

// The pairs that a shift deals. A seed picks them by their places in this list.
pub fn Shift.pairs(self) -> List<Faults> {
  faults.all_pairs().filter(pair => pair.is_subtle() == (self is :master))
}

// The fares of a shift, in order, with their usual fuel money in pesos.
pub table Fare | passenger: Str       | fuel: Size {
  tourists     | "Two tourists"       | 30
  bride        | "A late bride"       | 24
  trumpeter    | "A trumpeter"        | 19
  grandmother  | "Abuela and her hen" | 15
  student      | "A broke student"    | 12
}

pub fn Fare.next(self) -> Fare? { Fare.all.get(Int(self) + 1) }

// `tips` is the fuel money that was left in the fares that were solved.
pub data Score { solved: Int = 0, tips: Int = 0 }
