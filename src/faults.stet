// The pairs of faults that a taxi can have, and the pattern that each leaves on the needles.
import ./engine { Part }
import ./gauges { BadGauge, Gauge, Lie, Readings, Truth }
import ./scenes { Check, Scene }

pub data Faults { part: Part, bad_gauge: BadGauge }

pub fn Faults.is_subtle(self) -> Bool { @part.is_subtle or @bad_gauge.lie.is_subtle }

pub fn all_pairs() -> List<Faults> {
  var pairs = List<Faults>()
  for part in Part.all {
    for gauge in Gauge.all {
      for lie in Lie.all {
        pairs.push(Faults { part, bad_gauge: BadGauge { gauge, lie } })
      }
    }
  }

  pairs
}

// Where the needles come to rest in a scene.
pub fn Faults.pattern(self, scene: Scene) -> Readings {
  @bad_gauge.show(Truth.at_rest(engine.settled(@part, scene)))
}

// Two patterns that differed by a degree would be distinct, but no player could see it.
spec fn visibly_differ(a: Readings, b: Readings) -> Bool {
  (a.temperature - b.temperature).abs() >= 8
    or (a.oil - b.oil).abs() >= 8
    or (a.charge - b.charge).abs() >= 6
}

spec fn tells_apart(check: Check, a: Faults, b: Faults) -> Bool {
  visibly_differ(a.pattern(:check(check)), b.pattern(:check(check)))
}

pub proof fn every_pair_has_its_own_pattern(a: Faults, b: Faults) {
  require a != b and not a.is_subtle() and not b.is_subtle()

  claim tells_apart(:headlights, a, b)
    or tells_apart(:heater, a, b)
    or tells_apart(:idle, a, b)
    or tells_apart(:engine_off, a, b)
    or tells_apart(:rev, a, b)
}
