// The fuel money on the screen: what checks and streets cost, and what the driver says of them.
import extra/tui { Style }
import ./game
import ./layout { menu_row, remark_row }
import ./player { Player }
import ./taxis { hot_taxi }

// Each check's key, its title and its price, as README.md has them.
const price_list: [(Str, Str, Int); 5] = [
  ("l", "Lights on", 3),
  ("h", "Heater on", 3),
  ("i", "Idle", 4),
  ("e", "Engine off", 5),
  ("r", "Rev it", 6),
]

// The style in which the menu lists a check.
fn Player.menu_style(edit self, title: Str) -> Style {
  listed = @styled_screen()[menu_row].first_where(run => run.text.contains(title))
  (listed else panic("no {title} in {@screen}")).style
}

test "with any amount of money, a check is offered and charged as shown, or is dim and free" {
  (key, title, price) = each(price_list)
  for fuel in 0..=30 {
    var player = Player.riding(hot_taxi, fuel)
    expect player.screen.contains(" {key} {title} ${price}")
    expect player.number_after("{title} $") == price and player.fuel() == fuel
    is_offered = not player.menu_style(title).dim
    expect is_offered == (price <= fuel)

    player.press(key)
    expect if is_offered {
      player.state.ride.check?.title == title
    } else {
      player.state.ride.check is none
    }

    expect player.fuel() == if is_offered { fuel - price } else { fuel }
  }
}

test "while a check runs, the others are dim, and asking for one costs nothing" {
  (key, title, price) = each(price_list)
  var player = Player.riding(hot_taxi)
  player.wait(each(0, 2))
  player.press(key.repeat(each(1, 3)))
  for _ in 0..5 {
    for (other_key, other_title, _) in price_list {
      player.press(other_key)
      expect player.menu_style(other_title).dim == (other_key != key)
    }

    expect player.state.ride.check?.title == title and player.menu_style(title).reverse
    player.wait(1)
  }

  expect player.state.ride.check is none and player.fuel() == 30 - price
}

test "no check can be bought where its price isn't on the screen" {
  var player = Player.riding(hot_taxi)
  player.press(each("n", "?", "n1tu\r", "n2tu\r"))
  expect not player.screen.contains("Rev it")
  player.press("lhier")
  expect player.state.ride.check is none and player.state.ride.fuel == 30
}

test "asking for a check ends a pause" {
  var player = Player.riding(hot_taxi)
  player.press("pi")
  player.wait(5)
  expect player.state.ride.finding(:check(:idle)) is not none
}

test "a check that's refused doesn't end a pause" {
  var player = Player.riding(hot_taxi, fuel: 5)
  player.press("pr")
  player.wait(10)
  expect player.screen.contains("Paused") and player.fuel() == 5
}

test "a diagnosis can be given during a check, whose price isn't returned" {
  var player = Player.riding(hot_taxi)
  player.press("r")
  player.wait(2)
  player.press("n1tu\r")
  player.wait(10)
  expect player.screen.contains("Solved 1  Tips $24")
}

test "the fuel bar has half a cell for each peso, and the driver warns of the last two" {
  for fuel in 0..=30 {
    screen = Player.riding(hot_taxi, fuel).screen
    expect 2 * screen.count("█") + screen.count("▌") == fuel
    expect screen.contains("running on fumes") == (fuel <= 2)
  }
}

test "at $0 the player has until the end of the street, and not a tick longer" {
  (ticks, headline) = each((19, "Both right!"), (20, "Out of fuel"))
  var player = Player.riding(hot_taxi, fuel: 0)
  for _ in 0..ticks { player.tick() }
  player.press("n1tu\r")
  if player.state.page is :notebook { player.press("n") }
  expect player.screen.contains(headline)
}

test "the fare is lost when the money runs out" {
  var player = Player.riding(hot_taxi, fuel: 1)
  player.wait(10)
  player.press("n1tu\rn")
  expect player.screen.contains("Out of fuel")
}

// A choice is one of the keys that the page listens for, apart from q, or else a second's wait.
type Choices = List<u8> where it.size <= 80

test "whatever is pressed, fuel goes only on a street or a check" (seed: u64, choices: Choices) {
  var player = Player.new(Game.new(seed).ride)
  player.press("n1tu")  // With a diagnosis marked, random keys can reach the verdict.
  for choice in choices {
    earlier = copy player.state
    events = player.session.active_events().filter(event => event != :key(:char('q'), :plain))
    is_waiting = choice % 4 == 0
    if is_waiting {
      player.wait(1)
    } else {
      player.session.send_event(events[choice / 4 % events.size])
    }

    player.press("")
    if player.state.fare != earlier.fare {
      expect earlier.ride.outcome is not none
      continue
    }

    ride = player.state.ride
    for_street = if ride.street == earlier.ride.street { 0 } else { 1 }
    for_check = if earlier.ride.check is none { ride.check?.cost else 0 } else { 0 }
    expect ride.fuel == earlier.ride.fuel - for_street - for_check
  }
}

test "while a check runs the driver remarks on it, and just the lights and the heater are drawn" {
  var player = Player.after("\r")
  for (key, words) in [
    ("l", "Headlights, in this sun?"),
    ("h", "The heater! In Havana!"),
    ("i", "I'll pull over"),
    ("e", "Engine off, key on."),
    ("r", "Handbrake on, foot down."),
  ] {
    expect not player.screen.contains("≡") and not player.screen.contains("calor")
    player.press(key)
    for _ in 0..5 * 4 {
      expect player.line(remark_row).starts_with(" “{words}")
      expect player.screen.contains("<≡≡≡≡≡≡≡≡") == (key == "l")
      expect player.screen.contains("¡Qué calor!") == (key == "h")
      player.tick()
    }
  }

  expect player.fuel() == 9
}

test "the dashboard says what the dotted line is, during the ride and after it" {
  var player = Player.riding(hot_taxi)
  expect player.screen.contains("Dotted: a healthy taxi.")
  player.name("1tu")
  expect player.screen.contains("Dotted: what the engine really did")
}
