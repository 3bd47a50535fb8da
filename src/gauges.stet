// The three instruments on the dashboard, and the ways in which one can lie.

// Each dial has a pin at `low` and at `high`, which its needle can't pass. `error` is how far out
// the gauge is when it reads high or low.
pub table Gauge | title: Str    | unit: Str | low: Int | high: Int | error: Int {
  temperature   | "Temperature" | "°C"      | 40       | 140       | 15
  oil           | "Oil"         | "psi"     | 0        | 80        | 10
  charge        | "Charge"      | "A"       | -30      | 30        | 8
}

pub fn Gauge.middle(self) -> Int { (@low + @high) / 2 }

// One value for each gauge, in that gauge's unit.
pub data Readings { temperature: Int, oil: Int, charge: Int }

pub fn Readings.on(self, gauge: Gauge) -> Int {
  match gauge {
    :temperature => @temperature
    :oil => @oil
    :charge => @charge
  }
}

pub spec fn Readings.is_within_dials(self) -> Bool {
  @is_within(:temperature) and @is_within(:oil) and @is_within(:charge)
}

spec fn Readings.is_within(self, gauge: Gauge) -> Bool { gauge.low <= @on(gauge) <= gauge.high }

pub table Lie | title: Str {
  high        | "reads high"
  low         | "reads low"
  stiff       | "is stiff"
  backwards   | "is backwards"
}

pub data BadGauge { gauge: Gauge, lie: Lie }

pub fn BadGauge.description(self) -> Text { "the {@gauge.title.lower_ascii()} gauge {@lie.title}" }

// Where the bad gauge's needle points when the truth is `value`.
fn BadGauge.distort(self, value: Int) -> Int {
  middle = @gauge.middle()
  pushed_to = match @lie {
    :high => value + @gauge.error
    :low => value - @gauge.error
    :stiff => middle + (value - middle) / 2
    :backwards => middle - (value - middle)
  }

  pushed_to.clamp(@gauge.low, @gauge.high)  // The needle rests against its pin.
}

// What the three needles show.
pub fn BadGauge.show(self, truth: Readings) -> Readings {
  // The other two gauges tell the truth.
  claim every other: Gauge {
    if other != @gauge { result.on(other) == truth.on(other) }
  }

  claim if truth.is_within_dials() { result.is_within_dials() }

  value = @distort(truth.on(@gauge))
  match @gauge {
    :temperature => Readings { ..truth, temperature: value }
    :oil => Readings { ..truth, oil: value }
    :charge => Readings { ..truth, charge: value }
  }
}
