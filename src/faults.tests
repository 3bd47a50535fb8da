import ./taxis { pair_of }

test "every part is offered with every lie of every gauge, once" {
  expect all_pairs().size == 180 and Set.of(all_pairs()).size == 180
}

test "a gauge can hide a failing part" {
  hidden = pair_of(:dynamo, :charge, :high)
  expect hidden.pattern(:road(:hill)) == engine.healthy(:road(:hill))
  expect hidden.pattern(:check(:headlights)) == Readings { temperature: 80, oil: 46, charge: -6 }
}

test "a failing part and a bad gauge can pass for each other on the road" {
  one = pair_of(:bearings, :charge, :low)
  other = pair_of(:dynamo, :oil, :low)
  expect one.pattern(:road(:traffic)) == other.pattern(:road(:traffic))
  expect one.pattern(:check(:idle)) != other.pattern(:check(:idle))
}
