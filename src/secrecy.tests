// Until the fare is over, the screen tells nothing about the faults but what the needles show.
import random
import extra/tui { Run }
import ./engine { Part }
import ./faults { Faults }
import ./game { Game }
import ./gauges { Readings }
import ./layout {
  first_findings_row, first_gauge_row, last_findings_row, last_gauge_row, remark_row,
}
import ./player { Player, left, up }
import ./scenes { Check, Street }
import ./shifts { Fare, Shift }
import ./taxis { pair_of }

// The rows that show readings: the dials and traces, and the notebook's findings once there are
// any.
fn shows_readings(player: Player, row: Int) -> Bool {
  match player.state.page {
    :dashboard => first_gauge_row <= row <= last_gauge_row
    :notebook => first_findings_row <= row <= last_findings_row
      and scenes.all_scenes().any(scene => player.state.ride.finding(scene) is not none)
    :welcome | :help => false
  }
}

// Checks each screen against the first, and against the first whose needles have done the same.
// Returns how many different things the needles have done.
fn compare_screens(edit players: List<Player>) -> Int {
  first = players[0].styled_screen()
  var by_needles = Map<List<Readings>, List<List<Run>>>()
  for edit player in players {
    screen = player.styled_screen()
    for row, runs in screen {
      if not shows_readings(player, row) { expect runs == first[row] }
    }

    taxi = player.state.ride
    needles = taxi.samples().map(sample => sample.needles) + [taxi.now().needles]
    expect by_needles.get_or_insert(needles, screen) == screen
  }

  by_needles.size
}

test "two taxis whose needles agree look the same on every page, until a check parts them" {
  one = pair_of(:bearings, :charge, :low)
  other = pair_of(:dynamo, :oil, :low)
  var first = Player.riding(one)
  var second = Player.riding(other)
  for keys in ["", "", "", "h", "n", "5cd", "7o", "n?", "\r", "i"] {
    expect first.styled_screen() == second.styled_screen()
    first.press(keys)
    second.press(keys)
    first.wait(5)
    second.wait(5)
  }

  expect first.screen != second.screen
}

test "a shift's taxis look the same but for their readings, and wholly so if their needles agree" {
  set_time_limit(120s)
  shift = each(Shift.all)
  street = each(Street.malecon, :la_rampa, :neptuno)
  check_key = each("l", "h", "i", "e", "r")

  // The money is nearly gone by the end, so that the driver's warning is compared too.
  var players = shift.pairs().map(pair => Player.riding(pair, fuel: 7, street: street))
  steps = [
    ("", 0),
    ("", 5),
    (check_key, 1),
    ("p", 0),
    (left, 0),
    ("p", 4),
    ("n5ou", 0),
    ("\t9w", 0),
    ("n?", 0),
    ("\r", 1),
  ]
  for (keys, seconds) in steps {
    for edit player in players {
      player.press(keys)
      player.skip(seconds)
    }

    expect players[0].state.ride.outcome is none
    expect 1 < compare_screens(edit players) < players.size
  }
}

// A game at the start of `fare`, with all the earlier fares solved or all lost. It comes from a
// seed, so it has whatever the deal may have learned about its faults.
fn deal(seed: u64, shift: Shift, fare: Fare, were_solved: Bool) -> Game {
  var state = Game.new(seed)
  if shift is :master { state.start_master_shift() } else { state.page = :dashboard }
  while state.fare != fare {
    var named = game.hidden_faults(state)
    if not were_solved {
      named.part = if named.part is :dynamo { :radiator } else { :dynamo }
    }

    state.ride.diagnose(named)
    state.take_next_fare()
  }

  state
}

// A seed for each of a shift's pairs, which deals it in `fare` on `street`.
fn seeds_for_every_pair(shift: Shift, fare: Fare, street: Street) -> List<u64> {
  wanted = shift.pairs().size
  var seeds = Map<Faults, u64>(), seed: u64 = 0
  while seeds.size < wanted {
    state = deal(seed, shift, fare, were_solved: false)
    if state.ride.street == street { seeds[game.hidden_faults(state)] = seed }
    seed += 1
  }

  seeds.values()
}

// Compares the screens that `keys` lead to at the start of each street, until `least` is left.
fn compare_down_to(least: Size, take games: List<Game>, keys: Str) {
  for fuel in reverse least..games[0].ride.fuel + 1 {
    expect games.all(state => state.ride.fuel == fuel and state.ride.outcome is none)
    var players = games.map(state => Player.of(state))
    for edit player in players { player.session.send_keys(keys) }
    expect 1 < compare_screens(edit players) < players.size

    for edit state in games {
      for _ in 0..scenes.ticks_per_scene { state.ride.tick() }
    }
  }
}

test "no page gives a fault away, in any fare and at any amount of money" {
  set_time_limit(120s)
  shift = each(Shift.all)
  fare = each(Fare.all)
  keys = each("", "p", "p{up}", "l", "h", "i", "e", "r", "n", "n5ou", "n\t9cw", "?", "q")
  seeds = seeds_for_every_pair(shift, fare, Street.all[Int(fare)])
  billed = seeds.map(seed => deal(seed, shift, fare, were_solved: false))

  // The amounts that a bill takes away are reached by solving the earlier fares.
  unbilled = seeds.map(seed => deal(seed, shift, fare, were_solved: true))
  expect unbilled[0].ride.fuel == fare.fuel
  compare_down_to(billed[0].ride.fuel + 1, unbilled, keys)
  compare_down_to(0, billed, keys)
}

test "at $15, the driver says no more of a clogged radiator than of a tired oil pump" {
  (seed, part) = each((9, Part.radiator), (1, Part.oil_pump))
  var player = Player.after("\r", seed: u64(seed))
  expect game.hidden_faults(player.state).part == part
  player.buy("rrh")
  expect player.fuel() == 15
  expect player.line(remark_row)
    == " Dotted: a healthy taxi. In brackets: how far each needle is from it."
}

fn third_notebook(seed: u64, part: Part) -> List<List<Run>> {
  var player = Player.after("\r" + "n1tu\rf".repeat(2) + "n", seed: seed)
  expect player.state.fare == :trumpeter and game.hidden_faults(player.state).part == part
  expect player.screen.contains("Mark a part")
  player.styled_screen()
}

test "the trumpeter's empty notebook is the same for a clogged radiator and a slack fan belt" {
  expect third_notebook(11, :radiator) == third_notebook(9, :fan_belt)
}

test "seed 9's notebook looks like seed 1's, whichever of the two taxis is marked" {
  marks = each("1tu", "6ob", "1", "t", "u")
  [first, second] = [9, 1].map(seed => {
    var player = Player.after("\rn{marks}", seed: u64(seed))
    expect player.screen.count("▸") == marks.size
    player.styled_screen()
  }) else panic("there are two")

  expect first == second
}

test "after two different checks, right marks are read back as they are in another taxi" {
  [first, second] = [9, 1].map(seed => {
    var player = Player.after("\r", seed: u64(seed))
    player.buy("lh")
    player.press("n6ob")
    expect player.screen.contains("Tired oil pump, and the oil gauge is backwards?")
    player.styled_screen()
  }) else panic("there are two")

  expect first[last_findings_row + 1..] == second[last_findings_row + 1..]
}

// The keys that mark the failing part, the lying gauge and its lie.
fn right_marks(state: Game) -> List<Text> {
  pair = game.hidden_faults(state)
  [
    "{"1234567890".char_list()[Int(pair.part)]}",
    "{"toc".char_list()[Int(pair.bad_gauge.gauge)]}",
    "{"udsbwg".char_list()[Int(pair.bad_gauge.lie)]}",
  ]
}

// A game, and one on the same route whose part, gauge and lie are all different.
type Opposites { state: Game, other: Game }

// These have each of a shift's pairs in turn.
fn deal_opposites(shift: Shift, fare: Fare) -> List<Opposites> {
  seeds = seeds_for_every_pair(shift, fare, Street.all[Int(fare)])
  games = seeds.map(seed => deal(seed, shift, fare, were_solved: false))
  games.map(state => {
    marks = right_marks(state)
    other = games.first_where(other => not right_marks(other).any(key => marks.has(key)))
    Opposites { state, other: other else panic("each pair has an opposite") }
  })
}

// Asks for any check that's on offer, and drives for `ticks`, or until the fare is about to end.
fn Opposites.drive(edit self, check: Check?, ticks: Int) {
  if check is some(wanted) and @state.ride.refusal(wanted) is none {
    @state.ride.request(wanted)
    @other.ride.request(wanted)
  }

  for _ in 0..ticks {
    if @state.ride.fuel == 0 and @state.ride.ticks == scenes.ticks_per_scene - 1 { return }
    @state.ride.tick()
    @other.ride.tick()
  }
}

// Opens the notebook, makes `marks`, and goes on to each of `pages` by its keys. The readings have
// to look as they do with no marks, and all else as it does with those marks in the other taxi.
fn Opposites.compare(self, marks: [Text], pages: [Str]) {
  var marked = Player.of(@state), unmarked = Player.of(@state), other = Player.of(@other)
  marked.session.send_keys("n" + marks.join(""))
  other.session.send_keys("n" + marks.join(""))
  unmarked.session.send_keys("n")
  for keys in pages {
    (readings, rest) = (unmarked.screen_after(keys), other.screen_after(keys))
    for row, runs in marked.screen_after(keys) {
      expect runs == if shows_readings(marked, row) { readings[row] } else { rest[row] }
    }
  }

  expect marked.state.ride.outcome is none
}

fn Player.screen_after(edit self, keys: Str) -> List<List<Run>> {
  @session.send_keys(keys)
  @styled_screen()
}

test "the notebook doesn't let on that any pair is marked right, after any set of checks" {
  set_time_limit(120s)
  shift = each(Shift.all)
  bought = Check.all.filter(_ => each(false, true))
  pages: List<Str> = if shift is :master { ["", "\t"] } else { [""] }
  var dealt = deal_opposites(shift, :tourists)
  for edit taxis in dealt {
    for check in bought { taxis.drive(check, scenes.ticks_per_scene) }
    taxis.compare(right_marks(taxis.state), pages)
  }
}

test "no page lets on which marks are right, for any pair in any fare, on drawn routes" {
  set_time_limit(120s)
  fare = each(Fare.all)
  var dealt = deal_opposites(each(Shift.all), fare), rng = random.new(u64(Int(fare)))
  for edit taxis in dealt {
    for _ in 0..rng.below(7) {
      taxis.drive(Check.all.get(rng.below(Check.all.size + 1)), rng.below(60))
    }

    // In the mixed marks, each of the three is right, wrong or left out.
    (right, wrong) = (right_marks(taxis.state), right_marks(taxis.other))
    mixed = [0, 1, 2].map(at => [right[at], wrong[at], ""][rng.below(3)])
    check_key = ["l", "h", "i", "e", "r"][rng.below(5)]
    pages = ["", "\t", "n", check_key, "p", up, "?", "q"]
    for marks in [right, mixed] { taxis.compare(marks, pages) }
  }
}
