import ./engine { Part }
import ./faults { Faults }
import ./game { Game, hidden_faults, win }
import ./player { Player }
import ./shifts { Fare }

test "all 96 ordinary pairs turn up in the first fare, and a seed repeats its taxis" {
  var dealt = Set<Faults>()
  for seed in 0..1000 { dealt.add(hidden_faults(Game.new(u64(seed)))) }
  expect dealt.size == 96 and hidden_faults(Game.new(7)) == hidden_faults(Game.new(7))
}

test "the fare, its first street and the last fare's part rule out no faults" {
  var with_street = Set<(Faults, Street)>(), with_last_part = Set<(Faults, Part)>()
  var with_fare = Set<(Faults, Fare)>(), game = Game.new(1)
  for _ in 0..15_000 {
    last = hidden_faults(game)
    win(edit game)
    game.take_next_fare()
    with_fare.add((hidden_faults(game), game.fare))
    with_street.add((hidden_faults(game), game.ride.street))
    with_last_part.add((hidden_faults(game), last.part))
  }

  expect with_fare.size == 96 * 5 and with_street.size == 96 * 9 and with_last_part.size == 96 * 8
}

// The faults and the first street of each fare, in the master's shift that a seed opens with.
fn master_deals(seed: u64) -> List<(Faults, Street)> {
  var game = Game.new(seed), deals = List<(Faults, Street)>()
  game.start_master_shift()
  for _ in Fare.all {
    deals.push((hidden_faults(game), game.ride.street))
    win(edit game)
    game.take_next_fare()
  }

  deals
}

test "each master's fare deals all 84 pairs with a new fault, on any street, and no others" {
  var with_fare = Set<(Faults, Int)>(), with_street = Set<(Faults, Street)>()
  for seed in 0..2000 {
    for fare, (pair, street) in master_deals(u64(seed)) {
      expect pair.part is :regulator | :wire or pair.bad_gauge.lie is :twitches | :lags
      with_fare.add((pair, fare))
      with_street.add((pair, street))
    }
  }

  expect with_fare.size == 84 * 5 and with_street.size == 84 * 9
  expect master_deals(7) == master_deals(7)
}

test "the ordinary shift of seed 9 keeps its five taxis" {
  var player = Player.after("\r")
  for marks in ["1tu", "2tu", "8ou", "6od", "2ts"] {
    player.press("fn{marks}\r")
    expect player.screen.contains("Both right!")
  }
}
