import ./layout { answer_row, bill_row, headline_row }
import ./player { Player }
import ./shifts { Shift }
import ./taxis { hot_taxi, in_words, pair_of }

const only_the_gauge = "Right gauge, but wrong lie and wrong part."
const only_the_part = "Right part, but not what's wrong with the gauges."
const both_wrong = "Both wrong. “Ay, mi madre. And you call yourself a mechanic?”"

test "naming both faults wins" {
  var player = Player.riding(hot_taxi)
  player.press("n1tu")
  expect player.screen.contains("Clogged radiator, and the temperature gauge reads high?")
  player.press("\r")
  expect player.state.ride.outcome == :solved and player.screen.contains("Both right")
}

// The first taxi of seed 9 is 1tu, or a master's 2cg.
test "a wrong diagnosis gets its credit and the true faults, and the fare is still lost" {
  (start, marks, expected) = each(
    ("\r", "2td", only_the_gauge),
    ("\r", "2tu", "Right gauge, wrong part."),
    ("\r", "1td", only_the_part),
    ("\r", "1ou", only_the_part),
    ("\r", "2ou", both_wrong),
    ("\r", "8cb", both_wrong),
    ("m", "1cw", only_the_gauge),
  )
  var player = Player.after("{start}n{marks}\r")
  expect player.line(headline_row).trim() == expected
  expect player.line(answer_row).trim()
    == if start == "m" {
      "Worn water pump, and the charge gauge lags."
    } else {
      "Clogged radiator, and the temperature gauge reads high."
    }

  expect player.line(bill_row).trim() == "The garage's bill is $4. The next fare starts with $20."
  expect player.number_after("Solved ") == 0
}

// The pairs that are one mark away from `pair`.
fn near_misses(pair: Faults) -> List<Faults> {
  Shift.ordinary.pairs().filter(other => {
    agreements = [
      other.part == pair.part,
      other.bad_gauge.gauge == pair.bad_gauge.gauge,
      other.bad_gauge.lie == pair.bad_gauge.lie,
    ]

    agreements.count(agrees => agrees) == 2
  })
}

test "one wrong mark loses, even if it replaced the right one, and the verdict says which it was" {
  // These pairs have every ordinary part, every gauge and every ordinary lie.
  hidden = each(
    pair_of(:radiator, :temperature, :high),
    pair_of(:water_pump, :temperature, :low),
    pair_of(:thermostat, :temperature, :stiff),
    pair_of(:fan_clutch, :temperature, :backwards),
    pair_of(:bearings, :oil, :high),
    pair_of(:oil_pump, :oil, :low),
    pair_of(:dynamo, :oil, :stiff),
    pair_of(:fan_belt, :oil, :backwards),
    pair_of(:dynamo, :charge, :high),
  )
  for named in near_misses(hidden) {
    var player = Player.riding(hidden)
    player.press("n")
    player.mark(hidden)
    player.mark(named)
    player.press("\r")
    headline = if named.part == hidden.part { "Right part, but" } else { "Right gauge, wrong part" }
    expect player.screen.contains(headline) and player.screen.contains("Solved 0  Tips $0")
    expect player.screen.contains(" {in_words(hidden)}.")
  }
}

table fair_headline(has_part: Bool, has_gauge: Bool, has_lie: Bool) -> Str {
  true  | _     | _     => only_the_part
  false | true  | true  => "Right gauge, wrong part."
  false | true  | false => only_the_gauge
  false | false | _     => both_wrong
}

test "any wrong diagnosis of any taxi gets credit for the part or the gauge that it named" {
  pairs = faults.all_pairs()
  for answer in pairs {
    for named in pairs.filter(pair => pair != answer) {
      has_part = named.part == answer.part
      has_gauge = named.bad_gauge.gauge == answer.bad_gauge.gauge
      has_lie = named.bad_gauge.lie == answer.bad_gauge.lie
      words = headline(:mistaken(named), answer)
      expect words.contains("Both wrong") == not (has_part or has_gauge)
      expect words == fair_headline(has_part, has_gauge, has_lie)
    }
  }
}
