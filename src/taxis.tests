// Names for the pairs of faults that the tests ride with.
import ./engine { Part }
import ./faults { Faults }
import ./gauges { BadGauge, Gauge, Lie }

pub fn pair_of(part: Part, gauge: Gauge, lie: Lie) -> Faults {
  Faults { part, bad_gauge: BadGauge { gauge, lie } }
}

// The taxi for a test that needs no special one. The keys 1tu name it.
pub const hot_taxi = pair_of(:radiator, :temperature, :high)

// The same for a master's shift. The keys 1tw name it.
pub const twitching_taxi = pair_of(:radiator, :temperature, :twitches)

// How the notebook and the verdict should put a pair of faults.
pub fn in_words(pair: Faults) -> Text {
  gauge = pair.bad_gauge.gauge.name
  "{pair.part.title}, and the {gauge} gauge {pair.bad_gauge.lie.title}"
}
