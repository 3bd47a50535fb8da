// The three instruments on the dashboard, and the ways in which one can lie.

// Each dial has a pin at `low` and at `high`, which its needle can't pass. `error` is how far out
// the gauge is when it reads high or low, and `twitch` is how far it drops when it twitches.
pub table Gauge | title: Str    | unit: Str | low: Int | high: Int | error: Int | twitch: Int {
  temperature   | "Temperature" | "°C"      | 40       | 140       | 15         | 20
  oil           | "Oil"         | "psi"     | 0        | 80        | 10         | 16
  charge        | "Charge"      | "A"       | -30      | 30        | 8          | 12
}

pub fn Gauge.middle(self) -> Int { (@low + @high) / 2 }

// One value for each gauge, in that gauge's unit.
pub data Readings { temperature: Int, oil: Int, charge: Int }

pub fn Readings.on(self, gauge: Gauge) -> Int {
  match gauge {
    :temperature => @temperature
    :oil => @oil
    :charge => @charge
  }
}

pub spec fn Readings.is_within_dials(self) -> Bool {
  @is_within(:temperature) and @is_within(:oil) and @is_within(:charge)
}

spec fn Readings.is_within(self, gauge: Gauge) -> Bool { gauge.low <= @on(gauge) <= gauge.high }

// What the engine really does at one tick, with all that a gauge can tell a lie from.
pub data Truth { now: Readings, a_second_ago: Readings, is_kick: Bool }

pub fn Truth.at_rest(now: Readings) -> Truth { Truth { now, a_second_ago: now, is_kick: false } }

pub spec fn Truth.is_within_dials(self) -> Bool {
  @now.is_within_dials() and @a_second_ago.is_within_dials()
}

// A subtle lie shows only in movement, and rests on the truth.
pub table Lie | title: Str     | is_subtle: Bool {
  high        | "reads high"   | false
  low         | "reads low"    | false
  stiff       | "is stiff"     | false
  backwards   | "is backwards" | false
  twitches    | "twitches"     | true
  lags        | "lags"         | true
}

pub data BadGauge { gauge: Gauge, lie: Lie }

pub fn BadGauge.description(self) -> Text { "the {@gauge.title.lower_ascii()} gauge {@lie.title}" }

// Where the bad gauge's needle points.
fn BadGauge.distort(self, truth: Truth) -> Int {
  value = truth.now.on(@gauge)
  middle = @gauge.middle()
  pushed_to = match @lie {
    :high => value + @gauge.error
    :low => value - @gauge.error
    :stiff => middle + (value - middle) / 2
    :backwards => middle - (value - middle)
    :twitches => if truth.is_kick { value - @gauge.twitch } else { value }
    :lags => truth.a_second_ago.on(@gauge)
  }

  pushed_to.clamp(@gauge.low, @gauge.high)  // The needle rests against its pin.
}

// What the three needles show.
pub fn BadGauge.show(self, truth: Truth) -> Readings {
  // The other two gauges tell the truth.
  claim every other: Gauge {
    if other != @gauge { result.on(other) == truth.now.on(other) }
  }

  claim if truth.is_within_dials() { result.is_within_dials() }

  value = @distort(truth)
  match @gauge {
    :temperature => Readings { ..truth.now, temperature: value }
    :oil => Readings { ..truth.now, oil: value }
    :charge => Readings { ..truth.now, charge: value }
  }
}
