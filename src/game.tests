// Helpers for the tests of other modules, which need a Game's private fields or its faults.
import ./taxis { hot_taxi }

// Peeks at the faults, by ending a copy of the ride.
pub fn hidden_faults(state: Game) -> Faults {
  var spare = copy state.ride
  spare.diagnose(hot_taxi)
  spare.answer() else panic("a diagnosis ends the ride")
}

// An Rng has no `==`, so this compares the next number that each would give.
pub fn are_same(take a: Game, take b: Game) -> Bool {
  a.rng.float() == b.rng.float()
    and (a.earlier_score, a.fare, a.ride, a.hunch) == (b.earlier_score, b.fare, b.ride, b.hunch)
    and (a.page, a.is_paused, a.is_asking_to_quit) == (b.page, b.is_paused, b.is_asking_to_quit)
    and (a.shift, a.marker, a.is_notebook_turned) == (b.shift, b.marker, b.is_notebook_turned)
}

pub fn win(edit state: Game) { state.ride.diagnose(hidden_faults(state)) }
