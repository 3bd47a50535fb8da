import ./gauges { Readings }
import ./scenes { Check, Road, Scene }
import ./taxis { hot_taxi }

// Peeks at the faults, by ending a copy of the ride.
pub fn hidden_faults(state: Game) -> Faults {
  var spare = copy state.ride
  spare.diagnose(hot_taxi)
  spare.answer() else panic("a diagnosis ends the ride")
}

// An Rng has no `==`, so this compares the next number that each would give.
pub fn are_same(take a: Game, take b: Game) -> Bool {
  a.rng.float() == b.rng.float()
    and (a.earlier_score, a.fare, a.ride, a.hunch) == (b.earlier_score, b.fare, b.ride, b.hunch)
    and (a.page, a.is_paused, a.is_asking_to_quit) == (b.page, b.is_paused, b.is_asking_to_quit)
    and (a.shift, a.marker, a.is_notebook_turned) == (b.shift, b.marker, b.is_notebook_turned)
}

fn Game.win(edit self) { @ride.diagnose(hidden_faults(self)) }

test "a shift is five fares, and the money left in the solved ones is the tips" {
  var game = Game.new(1)
  for fuel in [30, 24, 19, 15 - 4, 12] {
    game.take_next_fare()  // This does nothing in the first fare, which isn't over.
    expect game.ride.fuel == fuel and game.hunch == Hunch {} and not game.is_shift_over()
    game.hunch.part = :dynamo
    game.ride.request(:idle)
    if fuel == 19 {
      for _ in 0..1000 { game.ride.tick() }
    } else {
      game.win()
    }
  }

  expect game.is_shift_over() and game.score() == Score { solved: 4, tips: 26 + 20 + 7 + 8 }
  game.take_next_fare()
  expect game.fare == :tourists and game.score() == Score {}
}

test "a wrong diagnosis earns nothing" {
  var game = Game.new(1)
  game.ride.diagnose(
    Shift.ordinary.pairs().first_where(pair => pair != hidden_faults(game))
      else panic("there are 96")
  )
  expect game.score() == Score {}
}

test "every pair of faults turns up, and a seed repeats its taxis" {
  var dealt = Set<Faults>()
  for seed in 0..1000 { dealt.add(hidden_faults(Game.new(u64(seed)))) }
  expect dealt.size == 96 and hidden_faults(Game.new(7)) == hidden_faults(Game.new(7))
}

// The player below can't see a gap of less than 5 °C, 5 psi or 4 A.
fn look_alike(a: Readings, b: Readings) -> Bool {
  (a.temperature - b.temperature).abs() < 5
    and (a.oil - b.oil).abs() < 5
    and (a.charge - b.charge).abs() < 4
}

fn suspects(ride: Ride) -> List<Faults> {
  Shift.ordinary.pairs().filter(pair => scenes.all_scenes().all(scene => {
    if ride.finding(scene) is some(seen) { look_alike(seen, pair.pattern(scene)) } else { true }
  }))
}

fn separates(scene: Scene, pairs: [Faults]) -> Bool {
  pairs.all(a => pairs.all(b => a == b or not look_alike(a.pattern(scene), b.pattern(scene))))
}

test "in the poorest fare, three streets leave a doubt, and one well-chosen check settles it" {
  street = each(Street.all[..Road.all.size])
  poorest = Fare.all.map(fare => fare.fuel).min() else panic("there are fares")
  for hidden in Shift.ordinary.pairs() {
    var ride = Ride.new(hidden, poorest, street)
    for _ in 0..3 * scenes.ticks_per_scene { ride.tick() }
    shortlist = suspects(ride)
    expect shortlist.size > 1

    check = Check.all.first_where(check => separates(:check(check), shortlist))
    ride.request(check else panic("no check separates {shortlist}"))
    for _ in 0..scenes.ticks_per_scene { ride.tick() }
    expect suspects(ride) == [hidden] and ride.outcome is none and ride.fuel >= 3
  }
}

test "the fare, its first street and the last fare's part rule out no faults" {
  var with_street = Set<(Faults, Street)>(), with_last_part = Set<(Faults, Part)>()
  var with_fare = Set<(Faults, Fare)>(), game = Game.new(1)
  for _ in 0..15_000 {
    last = hidden_faults(game)
    game.win()
    game.take_next_fare()
    with_fare.add((hidden_faults(game), game.fare))
    with_street.add((hidden_faults(game), game.ride.street))
    with_last_part.add((hidden_faults(game), last.part))
  }

  expect with_fare.size == 96 * 5 and with_street.size == 96 * 9 and with_last_part.size == 96 * 8
}

// The faults and the first street of each fare, in the master's shift that a seed opens with.
fn master_deals(seed: u64) -> List<(Faults, Street)> {
  var game = Game.new(seed), deals = List<(Faults, Street)>()
  game.start_master_shift()
  for _ in Fare.all {
    deals.push((hidden_faults(game), game.ride.street))
    game.win()
    game.take_next_fare()
  }

  deals
}

test "each master's fare deals all 84 pairs with a new fault, on any street, and no others" {
  var with_fare = Set<(Faults, Int)>(), with_street = Set<(Faults, Street)>()
  for seed in 0..2000 {
    for fare, (pair, street) in master_deals(u64(seed)) {
      expect pair.part is :regulator | :wire or pair.bad_gauge.lie is :twitches | :lags
      with_fare.add((pair, fare))
      with_street.add((pair, street))
    }
  }

  expect with_fare.size == 84 * 5 and with_street.size == 84 * 9
  expect master_deals(7) == master_deals(7)
}
