test "every part is offered with every lie of every gauge, once" {
  expect all_pairs().size == 180 and Set.of(all_pairs()).size == 180
  expect master_pairs().size == 84 and Set.of(ordinary_pairs() + master_pairs()).size == 180
  expect ordinary_pairs().size == 96 and Set.of(ordinary_pairs()).size == 96
}

test "a gauge can hide a failing part" {
  hidden = Faults { part: :dynamo, bad_gauge: BadGauge { gauge: :charge, lie: :high } }
  expect hidden.pattern(:road(:hill)) == engine.healthy(:road(:hill))
  expect hidden.pattern(:check(:headlights)) == Readings { temperature: 80, oil: 46, charge: -6 }
}

test "a failing part and a bad gauge can pass for each other on the road" {
  one = Faults { part: :bearings, bad_gauge: BadGauge { gauge: :charge, lie: :low } }
  other = Faults { part: :dynamo, bad_gauge: BadGauge { gauge: :oil, lie: :low } }
  expect one.pattern(:road(:traffic)) == other.pattern(:road(:traffic))
  expect one.pattern(:check(:idle)) != other.pattern(:check(:idle))
}
