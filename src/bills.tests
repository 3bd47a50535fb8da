// A lost fare brings a garage bill, which comes out of the next fare's money.
import ./game
import ./layout { bill_row, donor_row }
import ./player { Player, up }

// The verdict's last line.
fn Player.under_the_donor(self) -> Text {
  expect @line(donor_row).starts_with(" That gauge was borrowed from")
  @line(bill_row).trim()
}

fn bill(amount: Int, next_fuel: Int) -> Text {
  "The garage's bill is ${amount}. The next fare starts with ${next_fuel}."
}

const let_off = "The garage lets you off. The next fare starts with $12."

test "a diagnosis that's partly right costs the next fare $4, and the one after it nothing" {
  var player = Player.after("\r")
  player.name("2tu")
  expect player.screen.contains("Right gauge, wrong part.") and player.fuel() == 30
  expect player.under_the_donor() == "The garage's bill is $4. The next fare starts with $20."
  player.press("f")
  expect player.screen.contains("Fare 2/5: A late bride") and player.fuel() == 20
  expect player.screen.count("█") == 10 and player.screen.count("▌") == 0

  player.press("r")
  expect player.fuel() == 14
  player.name("2tu")
  expect player.screen.contains("Both right!") and player.screen.contains("Solved 1  Tips $14")
  expect player.under_the_donor() == ""
  player.press("f")
  expect player.fuel() == 19
}

test "running out of fuel brings one bill, which stays through looking back and the other pages" {
  var player = Player.after("\r")
  player.buy("rrrrr")
  player.wait(5)
  expect player.screen.contains("Out of fuel.") and player.under_the_donor() == bill(4, 20)
  for keys in [up, "nn", "?\r", "qn"] {
    player.press(keys)
    expect player.screen.contains("Looking back: ") and player.under_the_donor() == bill(4, 20)
  }

  player.press("f")
  expect player.screen.contains("Fare 2/5") and player.fuel() == 20
}

test "bills don't add up, and a fare can start with more than the one before it" {
  var player = Player.after("\r")
  for next_fuel in [20, 15, 11] {
    player.name("3cb")
    expect player.under_the_donor() == bill(4, next_fuel)
    player.press("f")
    expect player.fuel() == next_fuel
  }

  player.name("6od")
  expect player.screen.contains("Solved 1  Tips $11") and player.under_the_donor() == ""
  player.press("f")
  expect player.fuel() == 12
}

test "the fifth fare brings no bill, and either new shift starts with $30" {
  var player = Player.after("\r")
  for (marks, fuel) in [("1tu", 30), ("2tu", 24), ("8ou", 19), ("6od", 15)] {
    expect player.fuel() == fuel
    player.name(marks)
    player.press("f")
  }

  player.name("3cb")
  expect player.under_the_donor().starts_with("Shift over: 4 of 5, and $88 in tips.")
  expect not player.screen.contains("bill")
  player.press(each("f", "m"))
  expect player.screen.contains(" 1/5: Two tourists") and player.fuel() == 30
}

test "a master gets a bill too, and it leaves the tips alone" {
  var player = Player.after("m")
  player.name("2cg")
  expect player.screen.contains("Solved 1  Tips $30")
  player.press("f")
  expect player.fuel() == 24
  player.name("9og")
  expect player.screen.contains("Right gauge, wrong part.")
  expect player.under_the_donor() == bill(4, 15)
  player.press("f")
  expect player.screen.contains("Master 3/5: A trumpeter") and player.fuel() == 15
  expect player.screen.contains("Solved 1  Tips $30")
  player.name("9ob")
  expect player.screen.contains("Solved 2  Tips $45")
}

test "the bill before the fifth fare leaves $9, or a master's $12" {
  (start, fourth_fuel, line, fifth_fuel) =
    each(("\r", 11, bill(3, 9), 9), ("m", 12, "{let_off}", 12))
  var player = Player.after(start)
  player.press("n3cb\rf".repeat(3))
  expect player.fuel() == fourth_fuel
  player.name("3cb")
  expect player.under_the_donor() == line
  player.press("f")
  expect player.screen.contains(" 5/5: A broke student") and player.fuel() == fifth_fuel
}

// Starts a shift and loses a fare for each of `lines`, which are what the verdicts say of the bill.
// It stays at the last verdict.
fn after_losing(seed: u64, start: Str, lines: [Text]) -> Player {
  var player = Player.after(start, seed: seed)
  for line in lines {
    player.press("f")
    player.name("3cb")
    expect player.under_the_donor() == line
  }

  player
}

// Takes the next fare, watches three streets and then buys each of `checks`, with the last peso.
fn Player.watch_and_buy(edit self, fuel_after_streets: Int, checks: Str) {
  @press("f")
  @wait(3 * 5)
  expect @fuel() == fuel_after_streets
  @buy(checks)
  expect @fuel() == 0
}

test "the garage lets a master off before the fifth fare, which pays for Idle and Engine off" {
  var player = after_losing(24, "m", [bill(4, 20), bill(4, 15), bill(3, 12), let_off])
  player.press(up)
  expect player.under_the_donor() == let_off
  player.watch_and_buy(9, "ie")
  player.name("0od")
  expect player.screen.contains("Both right!")
  expect player.screen.contains("Shift over: 1 of 5, and $0 in tips.")
}

test "a master's fourth fare pays for three streets, Idle and Engine off, even after a bill" {
  var player = after_losing(69, "m", [bill(4, 20), bill(4, 15), bill(3, 12)])
  player.watch_and_buy(9, "ie")
  player.name("0od")
  expect player.screen.contains("Both right!") and not player.screen.contains("garage")
  player.press("f")
  expect player.screen.contains("Master 5/5") and player.fuel() == 12
}

test "an ordinary fifth fare pays for three streets and Rev it, even after a bill" {
  var player = after_losing(56, "\r", [bill(4, 20), bill(4, 15), bill(4, 11), bill(3, 9)])
  expect player.screen.contains("Right gauge, but wrong lie and wrong part.")
  player.watch_and_buy(6, "r")
  player.name("7od")
  expect player.screen.contains("Both right!")
}

type Ending = solved | mistaken | stranded

fn Player.end_fare(edit self, ending: Ending) {
  match ending {
    :solved => @solve()
    :mistaken => @name("3cb")
    :stranded => @skip(5 * (@fuel() + 1))
  }
}

test "however five fares end, each starts as its verdict said, with its own taxi and the tips" {
  (start, amounts) = each(("\r", [4, 4, 4, 3]), ("m", [4, 4, 3, 0]))
  var player = Player.after(start), unbilled = Player.after(start), tips = 0
  for at, usual in [24, 19, 15, 12, 30] {
    expect game.hidden_faults(player.state) == game.hidden_faults(unbilled.state)
    expect player.state.ride.street == unbilled.state.ride.street
    ending = each(Ending.all)
    if ending is :solved { tips += player.fuel() }
    player.end_fare(ending)
    expect player.number_after("Tips $") == tips

    var amount = 0
    if ending is :solved or usual == 30 {
      expect not player.screen.contains("bill") and not player.screen.contains("garage")
    } else {
      amount = amounts[at]
      expect player.under_the_donor()
        == if amount == 0 { let_off } else { bill(amount, usual - amount) }
    }

    player.press("f")
    expect player.fuel() == usual - amount
    expect player.number_after("Tips $") == if usual == 30 { 0 } else { tips }
    unbilled.end_fare(:solved)
    unbilled.press("f")
  }
}
