import ./gauges { Readings }
import ./scenes { Check, Road, Scene, Street }
import ./taxis { hot_taxi }

// Peeks at the faults, by ending a copy of the ride.
pub fn hidden_faults(state: Game) -> Faults {
  var spare = copy state.ride
  spare.diagnose(hot_taxi)
  spare.answer() else panic("a diagnosis ends the ride")
}

// An Rng has no `==`, so this compares the next number that each would give.
pub fn are_same(take a: Game, take b: Game) -> Bool {
  a.rng.float() == b.rng.float()
    and (a.earlier_score, a.fare, a.ride, a.hunch) == (b.earlier_score, b.fare, b.ride, b.hunch)
    and (a.page, a.is_paused, a.is_asking_to_quit) == (b.page, b.is_paused, b.is_asking_to_quit)
    and (a.shift, a.marker, a.is_notebook_turned) == (b.shift, b.marker, b.is_notebook_turned)
}

// The player below can't see a gap of less than 5 °C, 5 psi or 4 A.
fn look_alike(a: Readings, b: Readings) -> Bool {
  (a.temperature - b.temperature).abs() < 5
    and (a.oil - b.oil).abs() < 5
    and (a.charge - b.charge).abs() < 4
}

fn suspects(ride: Ride) -> List<Faults> {
  Shift.ordinary.pairs().filter(pair => scenes.all_scenes().all(scene => {
    if ride.finding(scene) is some(seen) { look_alike(seen, pair.pattern(scene)) } else { true }
  }))
}

fn separates(scene: Scene, pairs: [Faults]) -> Bool {
  pairs.all(a => pairs.all(b => a == b or not look_alike(a.pattern(scene), b.pattern(scene))))
}

test "in the poorest fare, three streets leave a doubt, and one well-chosen check settles it" {
  street = each(Street.all[..Road.all.size])
  poorest = Fare.all.map(fare => fare.fuel).min() else panic("there are fares")
  for hidden in Shift.ordinary.pairs() {
    var ride = Ride.new(hidden, poorest, street)
    for _ in 0..3 * scenes.ticks_per_scene { ride.tick() }
    shortlist = suspects(ride)
    expect shortlist.size > 1

    check = Check.all.first_where(check => separates(:check(check), shortlist))
    ride.request(check else panic("no check separates {shortlist}"))
    for _ in 0..scenes.ticks_per_scene { ride.tick() }
    expect suspects(ride) == [hidden] and ride.outcome is none and ride.fuel >= 3
  }
}

pub fn win(edit state: Game) { state.ride.diagnose(hidden_faults(state)) }
