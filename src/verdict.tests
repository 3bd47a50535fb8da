import ./layout { bill_row, headline_row }
import ./player { Player }

const only_the_gauge = "Right gauge, but wrong lie and wrong part."
const only_the_part = "Right part, but not what's wrong with the gauges."
const both_wrong = "Both wrong. “Ay, mi madre. And you call yourself a mechanic?”"

// The first taxi of seed 9 is 1tu, or a master's 2cg.
test "the right gauge gets its credit with the wrong lie and part, and the fare is still lost" {
  (start, marks, expected) = each(
    ("\r", "2td", only_the_gauge),
    ("\r", "2tu", "Right gauge, wrong part."),
    ("\r", "1td", only_the_part),
    ("\r", "2ou", both_wrong),
    ("m", "1cw", only_the_gauge),
  )
  var player = Player.after("{start}n{marks}\r")
  expect player.line(headline_row).trim() == expected
  expect player.line(bill_row).trim() == "The garage's bill is $4. The next fare starts with $20."
  expect player.number_after("Solved ") == 0
}

table fair_headline(has_part: Bool, has_gauge: Bool, has_lie: Bool) -> Str {
  true  | _     | _     => only_the_part
  false | true  | true  => "Right gauge, wrong part."
  false | true  | false => only_the_gauge
  false | false | _     => both_wrong
}

test "any wrong diagnosis of any taxi gets credit for the part or the gauge that it named" {
  pairs = faults.all_pairs()
  for answer in pairs {
    for named in pairs.filter(pair => pair != answer) {
      has_part = named.part == answer.part
      has_gauge = named.bad_gauge.gauge == answer.bad_gauge.gauge
      has_lie = named.bad_gauge.lie == answer.bad_gauge.lie
      words = headline(:mistaken(named), answer)
      expect words.contains("Both wrong") == not (has_part or has_gauge)
      expect words == fair_headline(has_part, has_gauge, has_lie)
    }
  }
}
