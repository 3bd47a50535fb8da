// Until the fare is over, the screen tells nothing about the faults but what the needles show.
import extra/tui { Run }
import ./faults
import ./gauges { Readings }
import ./player { Player }
import ./ride { Ride }
import ./scenes { Street }

// The rows that show readings: the dials and traces, and the notebook's findings.
fn shows_readings(player: Player, row: Int) -> Bool {
  match player.state.page {
    :dashboard => 6 <= row <= 20
    :notebook => 2 <= row <= 4
    :welcome | :help => false
  }
}

// Checks each screen against the first, and against the first whose needles have done the same.
// Returns how many different things the needles have done.
fn compare_screens(edit players: List<Player>) -> Int {
  first = players[0].styled_screen()
  var by_needles = Map<List<Readings>, List<List<Run>>>()
  for edit player in players {
    screen = player.styled_screen()
    for row, runs in screen {
      if not shows_readings(player, row) { expect runs == first[row] }
    }

    taxi = player.state.ride
    needles = taxi.samples().map(sample => sample.needles) + [taxi.now().needles]
    expect by_needles.get_or_insert(needles, screen) == screen
  }

  by_needles.size
}

test "all 96 taxis look the same but for their readings, and wholly so if their needles agree" {
  set_time_limit(120s)
  street = each(Street.malecon, :la_rampa, :neptuno)
  check_key = each("l", "h", "i", "e", "r")

  // The money is nearly gone by the end, so that the driver's warning is compared too.
  var players = faults.all_pairs().map(pair => Player.new(Ride.new(pair, 7, street)))
  steps = [("", 0), ("", 5), (check_key, 1), ("p", 0), ("p", 4), ("n5ou", 0), ("n?", 0), ("\r", 1)]
  for (keys, seconds) in steps {
    for edit player in players {
      player.press(keys)
      player.skip(seconds)
    }

    expect players[0].state.ride.outcome is none
    expect 1 < compare_screens(edit players) < 96
  }
}
