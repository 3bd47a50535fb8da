import ./layout { keys_row, last_help_row }
import ./player { Player }
import ./taxis { hot_taxi }

test "the help page explains the bill, looking back and the master's shift, and all of it fits" {
  player = Player.after(each("", "\r?", "m?"))
  expect player.screen.contains(
    "A garage bill of up to $4 comes out of the next fare's fuel money."
  )
  expect player.screen.contains("move a marker") and player.screen.contains("In a master's shift")
  expect player.line(last_help_row).ends_with("at the fifth verdict.")
  expect player.line(keys_row).starts_with("enter ride") and not player.screen.contains("…")
}

test "a street costs what the help page says" {
  var player = Player.riding(hot_taxi)
  player.press("?")
  price = player.number_after("drives itself, for $")
  player.press("\r")
  player.wait(5)
  expect player.fuel() == 30 - price
}
