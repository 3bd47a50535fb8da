import ./ride { Ride }
import ./scenes { Street }
import ./taxis { pair_of }

test "every part is offered with every lie of every gauge, once" {
  expect all_pairs().size == 180 and Set.of(all_pairs()).size == 180
}

test "a gauge can hide a failing part" {
  hidden = pair_of(:dynamo, :charge, :high)
  expect hidden.pattern(:road(:hill)) == engine.healthy(:road(:hill))
  expect hidden.pattern(:check(:headlights)) == Readings { temperature: 80, oil: 46, charge: -6 }
}

test "a failing part and a bad gauge can pass for each other on the road" {
  one = pair_of(:bearings, :charge, :low)
  other = pair_of(:dynamo, :oil, :low)
  expect one.pattern(:road(:traffic)) == other.pattern(:road(:traffic))
  expect one.pattern(:check(:idle)) != other.pattern(:check(:idle))
}

// The needles in a check that's asked for `wait` ticks after the end of `street`.
fn needles_in_check(hidden: Faults, street: Street, wait: Int, check: Check) -> List<Readings> {
  var taxi = Ride.new(hidden, 30, street)
  for _ in 0..20 + wait { taxi.tick() }
  taxi.request(check)
  for _ in 0..20 { taxi.tick() }
  taxi.samples().last_items(20).map(sample => sample.needles)
}

fn are_visibly_apart(one: [Readings], other: [Readings]) -> Bool {
  least = Readings { temperature: 8, oil: 8, charge: 6 }
  for at, needles in one {
    for gauge in Gauge.all {
      if (needles.on(gauge) - other[at].on(gauge)).abs() >= least.on(gauge) { return true }
    }
  }

  false
}

test "after any street, and at any tick of the next, some check sets any two of 180 pairs apart" {
  street = each(Street.all)
  for wait in 0..20 {
    var earlier = List<List<List<Readings>>>()
    for pair in all_pairs() {
      by_check = Check.all.map(check => needles_in_check(pair, street, wait, check))
      expect earlier.all(other => {
        Check.all.any(check => are_visibly_apart(by_check[Int(check)], other[Int(check)]))
      })

      earlier.push(by_check)
    }
  }
}
