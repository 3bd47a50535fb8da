// Deals a fare its taxi. A seed's taxis depend on the order in which these numbers are drawn.
import random
import ./ride { Ride }
import ./scenes { Street }
import ./shifts { Shift }

pub fn draw_ride(edit rng: random.Rng, shift: Shift, fuel: Size) -> Ride {
  pairs = shift.pairs()
  hidden = pairs[rng.below(pairs.size)]
  Ride.new(hidden, fuel, Street.all[rng.below(Street.all.size)])
}
