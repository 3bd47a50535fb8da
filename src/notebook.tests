import ./faults
import ./layout { keys_row, prompt_row }
import ./player { Player }
import ./taxis { hot_taxi, in_words, pair_of, twitching_taxi }

test "every pair is won by the keys that the notebook prints beside it" {
  for hidden in faults.all_pairs() {
    var player = Player.riding(hidden)
    player.press("n")
    player.mark(hidden)
    expect player.screen.contains(" {in_words(hidden)}?")
    player.press("\r")
    expect player.screen.contains("Both right!") and player.screen.contains("Solved 1  Tips $30")
    expect player.screen.contains(" {in_words(hidden)}.")
  }
}

test "the notebook points to the three marks, and to nothing else" {
  var player = Player.riding(hot_taxi)
  player.press("n")
  expect not player.screen.contains("▸")
  player.press("6os")
  expect player.screen.count("▸") == 3
  expect ["▸6 Tired oil pump", "▸o Oil", "▸s is stiff"].all(mark => player.screen.contains(mark))
}

test "marks that are short of a part, a gauge or a lie don't use up the one try" {
  var player = Player.riding(hot_taxi)
  player.press("n")
  player.press(each("", "1", "t", "u", "1t", "1u", "tu") + "\r")
  expect player.state.ride.outcome is none and player.screen.contains("Mark a part")
}

test "half a diagnosis isn't taken, and the marks can be changed later" {
  var player = Player.riding(hot_taxi)
  player.press("n5t\rn")
  expect player.state.ride.outcome is none
  player.press("n1u\r")
  expect player.state.ride.outcome == :solved
}

// The line above the keys, which asks for marks while the fare is going.
fn Player.prompt(self) -> Str { @line(prompt_row).trim() }

test "a notebook that's opened after the fuel ran out says so, and takes no marks" {
  var player = Player.after("\r")
  player.buy("rrrrr")
  player.wait(5)
  expect player.screen.contains("Out of fuel")
  player.press("n")
  expect player.prompt() == "Out of fuel: this fare is over. Press n for the verdict."
  opened = player.styled_screen()
  for key in ["1", "t", "u", "\r"] {
    player.press(key)
    expect player.styled_screen() == opened
  }

  player.press("n")
  expect player.screen.contains("The passenger walks")
  expect player.screen.contains("Solved 0  Tips $0")
}

test "the notebook says whether a diagnosis was right, and asks for marks again in the next fare" {
  var player = Player.after("\rn1tu\rn")
  expect player.prompt() == "Solved: this fare is over. Press n for the verdict."
  player.press("nfn")
  expect player.prompt() == "Mark a part, a gauge and its lie by their keys."
  player.press("1tu\rn")
  expect player.prompt() == "Wrong diagnosis: this fare is over. Press n for the verdict."
}

test "after a diagnosis the rest of the notebook stays, and its marks can't be changed" {
  var player = Player.after("\r")
  player.skip(15)
  player.press(each("n1tu", "n2tu"))
  earlier = player.styled_screen()
  player.press("\rn5od\r")
  expect player.styled_screen()[..prompt_row] == earlier[..prompt_row]
  expect player.prompt().contains("this fare is over") and not player.screen.contains("…")
  expect player.line(keys_row).trim() == "n back to the gauges  q quit"
}

test "the ordinary notebook has one page, and knows no new fault" {
  var player = Player.after("\rn")
  opened = player.styled_screen()
  for key in ["9", "0", "w", "g", "\t"] {
    player.press(key)
    expect player.styled_screen() == opened and player.state.hunch == Hunch {}
  }

  for word in ["regulator", "wire", "twitches", "lags", "kick", "Marked", "tab"] {
    expect not player.screen.contains(word)
  }
}

test "Tab turns the master's notebook, and each page fits and takes every mark" {
  var player = Player.riding(pair_of(:wire, :oil, :lags))
  player.press("n")
  (turns, pointed_to) = each((0, "▸0 Chafed wire"), (1, "▸g lags"), (2, "▸0 Chafed wire"))
  player.press("\t".repeat(turns) + "9w")
  expect player.screen.contains("Marked: Sticking regulator / ? / twitches")
  player.press("0og")
  expect player.screen.contains(pointed_to) and player.screen.contains("Every taxi has a new fault")
  expect player.prompt() == "Chafed wire, and the oil gauge lags?"
  expect player.line(keys_row).ends_with("q quit") and not player.screen.contains("…")
  player.press("\r")
  expect player.screen.contains("Both right!")
}

test "the master's notebook keeps its page until the next fare, and turns after a verdict too" {
  var player = Player.riding(twitching_taxi)
  player.press("n\t1tu\rn9")
  expect player.prompt() == "Wrong diagnosis: this fare is over. Press n for the verdict."
  expect player.screen.contains("▸u reads high")
  player.press("\t")
  expect player.screen.contains("▸1 Clogged radiator")
  player.press("\tnfn")
  expect player.screen.contains("Which part fails?") and player.screen.contains("Marked: ? / ? / ?")
}

test "the parts' columns line up, and the master's make room for a longer title" {
  master = Player.after("mn").screen.lines().map(line => "{line}")
  expect master.has(" Which part fails?    On the road    In a check")
  expect master.has(" 3 Open thermostat    cold, oil high Idling brings it back to normal.")
  expect master.has(" 9 Sticking regulator -12 A in kicks Kicks too, except with the engine off.")

  ordinary = Player.after("\rn").screen.lines().map(line => "{line}")
  expect ordinary.has(" Which part fails?   On the road     In a check")
  expect ordinary.has(" 3 Open thermostat   cold, oil high  Idling brings it back to normal.")
}
