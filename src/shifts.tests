import ./game { Game, Hunch, hidden_faults, win }
import ./layout { answer_row, bill_row, donor_row, header_row, headline_row, keys_row }
import ./player { Player }
import ./taxis { hot_taxi }

fn Player.expect_m_to_do_nothing(edit self) {
  earlier = copy @state
  @press("m")
  expect game.are_same(@state, earlier) and not @screen.contains("m master's shift")
}

test "the two shifts share out the 180 pairs, and neither has one twice" {
  (ordinary, master) = (Shift.ordinary.pairs(), Shift.master.pairs())
  expect ordinary.size == 96 and Set.of(ordinary).size == 96
  expect master.size == 84 and Set.of(ordinary + master).size == 180
}

test "a shift is five fares, and the money left in the solved ones is the tips" {
  var game = Game.new(1)
  for fuel in [30, 24, 19, 15 - 4, 12] {
    game.take_next_fare()  // This does nothing in the first fare, which isn't over.
    expect game.ride.fuel == fuel and game.hunch == Hunch {} and not game.is_shift_over()
    game.hunch.part = :dynamo
    game.ride.request(:idle)
    if fuel == 19 {
      for _ in 0..1000 { game.ride.tick() }
    } else {
      win(edit game)
    }
  }

  expect game.is_shift_over() and game.score() == Score { solved: 4, tips: 26 + 20 + 7 + 8 }
  game.take_next_fare()
  expect game.fare == :tourists and game.score() == Score {}
}

test "a wrong diagnosis earns nothing" {
  var game = Game.new(1)
  game.ride.diagnose(
    Shift.ordinary.pairs().first_where(pair => pair != hidden_faults(game))
      else panic("there are 96")
  )
  expect game.score() == Score {}
}

test "f takes the next fare, but only once this one is over" {
  var player = Player.riding(hot_taxi)
  player.press("f")
  expect player.screen.contains("Fare 1/5")
  player.press("ln1tu\rf")
  expect player.screen.contains("Fare 2/5") and player.screen.contains("Solved 1  Tips $27")
  expect player.fuel() == 24
}

test "the fifth verdict sums up the shift" {
  var player = Player.riding(hot_taxi)
  player.press("n1tu\r" + "fn1tu\r".repeat(4))
  expect player.screen.contains("Shift over: 1 of 5, and $30 in tips. You may hold the spanner.")
  player.press("f")
  expect player.screen.contains("Fare 1/5") and player.screen.contains("Solved 0  Tips $0")
}

test "a shift's summary counts just the fares that were solved" {
  (wins, tips, reputation) = each(
    (0, 0, "Have you thought of bicycles?"),
    (2, 54, "You may hold the spanner."),
    (3, 73, "The drivers know your name."),
    (4, 88, "The drivers know your name."),
    (5, 100, "The best ear in Havana."),
  )
  var player = Player.riding(hot_taxi)
  for at, fare in Fare.all {
    player.press("f")
    expect player.screen.contains("Fare {at + 1}/5: {fare.passenger}")
    hidden = hidden_faults(player.state)
    wrong = Shift.ordinary.pairs().first_where(pair => pair != hidden) else panic("there are 96")
    player.diagnose(if at < wins { hidden } else { wrong })
  }

  expect player.screen.contains("Shift over: {wins} of 5, and ${tips} in tips. {reputation}")
}

test "m starts a master's shift from the opening page" {
  var player = Player.after("")
  expect player.line(keys_row) == "enter ride  m master's shift  q quit"
  player.press("m")
  expect player.line(header_row).starts_with(" Master 1/5: Two tourists")
  expect player.fuel() == 30
  player.wait(5)
  expect player.fuel() == 29
  player.press("q")
  expect player.screen.contains("End the shift?")
}

test "m does nothing in either shift until the fifth verdict, where m and f each start their own" {
  (start, heading) = each(("\r", "Fare"), ("m", "Master"))
  var player = Player.after(start)
  for at, fuel in [30, 24, 19, 15, 12] {
    player.press("f")
    expect player.line(header_row)
      .starts_with(" {heading} {at + 1}/5: {player.state.fare.passenger} ")
    expect player.fuel() == fuel
    for keys in ["", "p", "?", "\rn", "n"] {
      player.press(keys)
      player.expect_m_to_do_nothing()
    }

    player.solve()
    if at < 4 { player.expect_m_to_do_nothing() }
  }

  expect player.screen.contains("Shift over: 5 of 5, and $100 in tips")
  expect player.line(keys_row)
    == "f new shift  m master's shift  n notebook and diagnosis  ? help  q quit"
  (again, next_heading) = each(("f", "Fare"), ("m", "Master"))
  player.press(again)
  expect player.line(header_row).starts_with(" {next_heading} 1/5: Two tourists")
  expect player.line(header_row).contains("Solved 0  Tips $0")
  expect hidden_faults(player.state).is_subtle() == (again == "m")
}

// Names each taxi of seed 9's master's shift at once, and stays at the last verdict.
fn after_a_perfect_shift() -> Player {
  var player = Player.after("m")
  for at, (marks, donor) in [
    ("2cg", "a 1948 Buick"),
    ("0og", "a Polish Fiat"),
    ("9ob", "a Polish Fiat"),
    ("3tw", "a Soviet tractor"),
    ("9cb", "a 1948 Buick"),
  ] {
    if at > 0 { player.press("f") }
    player.name(marks)
    expect player.line(headline_row).starts_with(" Both right!")
    expect player.line(donor_row) == " That gauge was borrowed from {donor}."
  }

  player
}

test "a master who names all five taxis at once hears of each gauge's donor, and keeps $100" {
  player = after_a_perfect_shift()
  expect player.line(bill_row) == " Shift over: 5 of 5, and $100 in tips. The best ear in Havana."
}

test "after the fifth fare, m does nothing in the notebook or the help, and f starts afresh" {
  var player = after_a_perfect_shift()
  for (there, words, back) in [("n", "Notebook:", "n"), ("?", "OLD TAXI TEST DRIVE", "\r")] {
    player.press(there)
    expect player.screen.contains(words)
    player.expect_m_to_do_nothing()
    player.press(back)
  }

  player.press("f")
  expect player.line(header_row).starts_with(" Fare 1/5") and player.fuel() == 30
  expect player.line(header_row).contains("Solved 0  Tips $0")
  player.name("3cb")
  expect player.line(headline_row).starts_with(" Both wrong.")
  expect player.line(answer_row) == " Worn water pump, and the oil gauge reads high."
}
