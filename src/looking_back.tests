import ./engine { Part }
import ./faults
import ./layout { first_gauge_row, last_gauge_row, menu_row, scene_labels_row }
import ./player { Player, down, left, right, up }
import ./ride { Ride }

fn Player.is_looking_at(self, moment: Str) -> Bool {
  @screen.contains("Looking back: {moment}") and @has_marker()
}

fn Player.is_in_the_present(self) -> Bool {
  not @screen.contains("Looking back") and not @has_marker()
}

fn Player.has_marker(self) -> Bool {
  @screen.lines()[first_gauge_row..last_gauge_row + 1]
    .any(line => line.contains("▌") or line.contains("▐"))
}

// The taxi of seed 9, paused a second after the rev that began its fare.
fn paused_after_rev() -> Player {
  var player = Player.after("\rr")
  player.wait(6)
  player.press("p")
  player
}

test "a past moment is compared with a healthy taxi, and after the verdict with the truth" {
  var player = paused_after_rev()
  expect player.screen.contains("←→↑↓ look back") and not player.screen.contains("…")
  player.press(left.repeat(4))
  expect player.is_looking_at("rev, 5.00 s") and player.fuel() == 24
  expect player.dials() == ["130 °C (+30)", "52 psi (-10)", "20 A (0)"]
  expect player.screen.contains("←→ 0.25 s  ↑↓ 5 s")

  looking = player.styled_screen()
  for keys in ["qn", "nn", "?\r", "n\rn", "n{left}n", "?{up}\r", "q{right}n"] {
    player.press(keys)
    expect player.styled_screen() == looking
  }

  player.press("n1tu\r")
  expect player.screen.contains("Both right!") and player.number_after("Tips $") == 24
  expect player.is_in_the_present() and player.screen.contains("←→↑↓ look back")
  player.press(left.repeat(4))
  expect player.is_looking_at("rev, 5.00 s")
  expect player.dials() == ["130 °C (+15)", "52 psi (0)", "20 A (0)"]
}

test "the marker goes to the start of the longest fare and back, and stops at either end" {
  var player = Player.after("\r")
  player.skip(31 * 5)
  expect player.screen.contains("Out of fuel")
  present = player.styled_screen()

  player.press(up.repeat(30))
  expect player.is_looking_at("traffic, 5.00 s")
  expect player.line(scene_labels_row).starts_with(" ".repeat(19) + "╷traffic")
  player.press(up)
  expect player.is_looking_at("traffic, 0.25 s")
  expect player.dials() == ["120 °C (+15)", "20 psi (0)", "6 A (0)"]
  start = player.styled_screen()
  for key in [left, up] {
    player.press(key)
    expect player.styled_screen() == start
  }

  for keys in [down.repeat(31), down, right, left + right] {
    player.press(keys)
    expect player.styled_screen() == present
  }

  player.press(up + "f")
  player.wait(6)
  expect player.screen.contains("Fare 2/5") and player.is_in_the_present()
  driving = player.styled_screen()
  for key in [left, up, right, down] {
    player.press(key)
    expect player.styled_screen() == driving and not player.screen.contains("←")
  }
}

test "driving on or starting a check returns to the present, where the next pause begins" {
  var player = paused_after_rev()
  player.press(up + each("p", "i"))
  expect player.is_in_the_present() and not player.screen.contains("Paused")
  player.press("p")
  expect player.is_in_the_present()
  player.press(left)
  expect player.is_looking_at("traffic, 0.75 s")
}

test "a refused check and a small window leave the marker where it is" {
  var player = paused_after_rev()
  player.press("ip" + up)
  looking = player.styled_screen()
  player.press("h")
  player.session.resize((79, 24))
  player.press(left)
  player.session.resize((80, 24))
  player.press("")
  expect player.is_looking_at("rev, 1.00 s") and player.styled_screen() == looking
}

test "there's nothing to look back at until the second tick" {
  var player = Player.after("\r")
  for _ in 0..each(0, 1) { player.tick() }
  player.press(each("p", "n1tu\r"))
  present = player.styled_screen()
  player.press(each(left, right, up, down))
  expect player.styled_screen() == present
}

test "the fuel, the prices and the notebook stay in the present, however long the player looks" {
  var player = paused_after_rev()
  player.press("p")
  player.skip(19 * 5)
  player.press("pn")
  notebook = player.styled_screen()
  player.press("n")
  (state, present) = (copy player.state, player.styled_screen())
  expect player.fuel() == 5

  player.press(up.repeat(30))
  player.wait(10)
  looking = player.styled_screen()
  expect looking[..scene_labels_row] == present[..scene_labels_row]
  expect looking[menu_row..] == present[menu_row..]
  player.press("n")
  expect player.styled_screen() == notebook
  player.press("n" + down.repeat(30))
  expect game.are_same(player.state, state)
}

fn without_brackets(dials: [Text]) -> List<Text> { dials.map(dial => "{dial.cut('(').0}") }

test "in all 180 taxis, looking back shows every needle as it was, before the verdict and after" {
  set_time_limit(120s)
  part = each(Part.all)
  for hidden in faults.all_pairs().filter(pair => pair.part == part) {
    // The check cuts the street short in the middle of its kick.
    var player = Player.new(Ride.new(hidden, 30, :neptuno), :master), live = List<List<Text>>()
    for tick in 0..38 {
      if tick == 13 { player.press("e") }
      player.tick()
      live.push(player.dials())
    }

    taxi = copy player.state.ride
    player.press("p")
    for dials in reverse live {
      expect player.dials() == dials and player.state.ride == taxi
      player.press(left)
    }

    player.press("n1tu\r")
    for dials in reverse live {
      expect without_brackets(player.dials()) == without_brackets(dials)
      player.press(left)
    }
  }
}
