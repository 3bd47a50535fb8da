import ./engine { Part }
import ./faults
import ./gauges { Gauge }
import ./shifts { Shift }
import ./taxis { pair_of }

const hot_and_low = pair_of(:radiator, :temperature, :low)

fn Ride.run_scenes(edit self, count: Int) {
  for _ in 0..count * ticks_per_scene { @tick() }
}

test "each street after the first costs a peso" {
  var ride = Ride.new(hot_and_low, 10, :galiano)
  for _ in 0..19 { ride.tick() }
  expect ride.fuel == 10 and ride.street == :galiano
  ride.tick()
  expect ride.fuel == 9 and ride.street == :malecon
}

test "the taxi stops at the end of the last street that it can pay for" {
  var ride = Ride.new(hot_and_low, 2, :malecon)
  ride.run_scenes(2)
  expect ride.fuel == 0 and ride.outcome is none
  ride.run_scenes(1)
  expect ride.outcome == :stranded
  ride.run_scenes(1)
  expect ride.samples().size == 60
}

test "the needles show the lie, beside a healthy taxi's readings" {
  var ride = Ride.new(hot_and_low, 10, :malecon)
  ride.run_scenes(2)
  expect ride.now().needles == Readings { temperature: 104, oil: 40, charge: 18 }
  expect ride.now().reference == Readings { temperature: 98, oil: 54, charge: 18 }
}

test "the temperature creeps, and stays when it gets there" {
  var ride = Ride.new(hot_and_low, 10, :malecon)
  ride.run_scenes(2)
  climb = ride.samples()[19..].map(sample => sample.needles.temperature)
  expect climb[0] == 77 and climb[1] == 83 and climb.is_sorted() and climb[14] == 104
}

test "any three streets in a row have every kind of road" {
  first = each(Street.all)
  expect Set.of([first.road, first.next().road, first.next().next().road]).size == 3
}

test "a check costs its price, and the street that it interrupted isn't paid for again" {
  check = each(Check.all)
  var ride = Ride.new(hot_and_low, 10, :malecon)
  for _ in 0..each(0, 7, 19) { ride.tick() }
  ride.request(check)
  expect ride.fuel == 10 - check.cost
  ride.run_scenes(1)
  expect ride.check is none and ride.street == :malecon and ride.fuel == 10 - check.cost
  expect ride.now().needles == hot_and_low.pattern(:check(check))
}

test "a scene is noted only once it has run to its end" {
  var ride = Ride.new(hot_and_low, 10, :malecon)
  for _ in 0..19 { ride.tick() }
  ride.request(:idle)
  expect ride.finding(:check(:idle)) is none
  ride.run_scenes(1)
  expect ride.finding(:check(:idle)) == ride.now().needles and ride.finding(:road(:open)) is none
  ride.run_scenes(1)
  expect ride.finding(:road(:open)) == ride.now().needles
}

test "the last pesos can go on a check, which runs to its end" {
  var ride = Ride.new(hot_and_low, 4, :malecon)
  expect ride.request(:rev) fails :too_little_fuel
  ride.request(:idle)
  expect ride.request(:heater) fails :check_is_running
  ride.run_scenes(1)
  expect ride.fuel == 0 and ride.outcome is none
  ride.run_scenes(1)
  expect ride.request(:heater) fails :ride_is_over
}

test "no needle passes its pins, between any two checks" {
  first = each(Check.all)
  for pair in Shift.ordinary.pairs() {
    var ride = Ride.new(pair, 99, :malecon)
    for second in Check.all {
      for check in [first, second] {
        ride.request(check)
        ride.run_scenes(1)
      }
    }

    ride.run_scenes(3)
    expect ride.samples().all(sample => {
      Gauge.all.all(gauge => gauge.low <= sample.needles.on(gauge) <= gauge.high)
    })
  }
}

test "only the true pair wins, and there's no second guess" {
  for named in Shift.ordinary.pairs() {
    var ride = Ride.new(hot_and_low, 10, :malecon)
    ride.diagnose(named)
    ride.diagnose(hot_and_low)
    expect ride.outcome == if named == hot_and_low { Outcome.solved } else { :mistaken(named) }
  }
}

test "the right answer is too late once the fuel has run out" {
  var ride = Ride.new(hot_and_low, 0, :malecon)
  ride.run_scenes(1)
  ride.diagnose(hot_and_low)
  expect ride.outcome == :stranded
}

test "the end of a ride reveals the faults, and what the engine really did" {
  var ride = Ride.new(hot_and_low, 10, :malecon)
  ride.run_scenes(2)
  expect ride.answer() is none
  ride.diagnose(hot_and_low)
  expect ride.answer() == hot_and_low
  expect ride.now().reference == Readings { temperature: 119, oil: 40, charge: 18 }
}

// The dotted line of a ride that runs `checks`, with a part of a street before each.
fn dotted_line(hidden: Faults, checks: [Check]) -> List<Readings> {
  var ride = Ride.new(hidden, 99, :la_rampa)
  for check in checks {
    for _ in 0..9 { ride.tick() }
    ride.request(check)
    ride.run_scenes(1)
    expect ride.now().reference == engine.healthy(:check(check))
  }

  ride.run_scenes(3)
  ride.samples().map(sample => sample.reference)
}

test "the dotted line is the same in all 96 taxis, on every road and in every check" {
  expected = dotted_line(hot_and_low, Check.all)
  for pair in Shift.ordinary.pairs() { expect dotted_line(pair, Check.all) == expected }
}

test "the dotted line moves just as a needle does when nothing is wrong with it" {
  // Worn bearings leave the heat and the charge alone, and a worn dynamo leaves the oil.
  (part, bad_gauge, sound_gauge) = each(
    (Part.bearings, Gauge.oil, Gauge.temperature),
    (Part.bearings, Gauge.oil, Gauge.charge),
    (Part.dynamo, Gauge.charge, Gauge.oil),
  )
  hidden = pair_of(part, bad_gauge, :high)
  var ride = Ride.new(hidden, 99, each(Street.all))
  expect ride.now().needles.on(sound_gauge) == ride.now().reference.on(sound_gauge)
  for check in Check.all {
    ride.run_scenes(1)
    ride.request(check)
    ride.run_scenes(1)
  }

  for sample in ride.samples() {
    expect sample.needles.on(sound_gauge) == sample.reference.on(sound_gauge)
  }
}
