// What the garage charges for a lost fare, which comes out of the next one's money.
import ./shifts { Fare, Shift }

const usual_amount = 4

type Amount = Int where it > 0

// `next_fuel` is what the next fare starts with.
pub type Bill =
  | no_bill                   // The verdict doesn't mention the garage.
  | let_off(next_fuel: Size)  // The next fare can spare nothing, and the verdict says so.
  | due(amount: Amount, next_fuel: Size)

// The last fare brings no bill, since there's no next one to pay it.
pub fn for_lost_fare(shift: Shift, fare: Fare) -> Bill {
  next = fare.next() else return :no_bill
  amount = min(usual_amount, next.fuel - shift.least_fuel)
  if amount == 0 { :let_off(next.fuel) } else { :due(amount, next.fuel - amount) }
}
