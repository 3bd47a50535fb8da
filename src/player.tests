// A player for the tests of every page, who presses keys and reads the screen.
import extra/term_ui as ui
import extra/tui { Frame, Run }
import ./faults { Faults }
import ./game { Game }
import ./gauges { Gauge }
import ./layout { dial_reading_rows }
import ./ride { Ride }
import ./scenes { Street }
import ./shifts { Shift }
import ./view

// The arrow keys, as a terminal sends them.
pub const up = "\x1b[A"
pub const down = "\x1b[B"
pub const right = "\x1b[C"
pub const left = "\x1b[D"

// A game on a screen of 80 by 24, with no terminal.
pub data Player { state: Game, session: ui.Session, screen: Text = "" }

pub fn Player.of(take state: Game) -> Player { Player { state, session: ui.Session.new((80, 24)) } }

// Starts as `--seed` does, on the opening page, and presses `keys`. The ordinary fares of seed 9
// are won by 1tu, 2tu, 8ou, 6od and 2ts, and a master's by 2cg, 0og, 9ob, 3tw and 9cb.
pub fn Player.after(keys: Str, seed: u64 = 9) -> Player {
  var player = Player.of(Game.new(seed))
  player.press(keys)
  player
}

// Starts on the dashboard, with `ride` as the first fare.
pub fn Player.new(take ride: Ride, shift: Shift = :ordinary) -> Player {
  var player = Player.of(Game.new(1))
  if shift is :master { player.state.start_master_shift() }
  player.state.ride = ride
  player.press("\r")
  player
}

// Starts on the dashboard, in a taxi with these faults, in the shift that deals them.
pub fn Player.riding(hidden: Faults, fuel: Size = 30, street: Street = :malecon) -> Player {
  Player.new(Ride.new(hidden, fuel, street), if hidden.is_subtle() { :master } else { :ordinary })
}

fn Player.render(edit self) -> Frame {
  @session.render((edit provider) => with ui.View = edit provider { view.show(edit @state) })
}

pub fn Player.press(edit self, keys: Str) {
  @session.send_keys(keys)
  @screen = @render().text()
}

pub fn Player.tick(edit self) {
  @session.advance(250ms)
  @press("")
}

pub fn Player.wait(edit self, seconds: Int) {
  for _ in 0..seconds * 4 { @tick() }
}

// Like `wait` on the dashboard, but quicker, since only the last tick is drawn.
pub fn Player.skip(edit self, seconds: Int) {
  for _ in 1..seconds * 4 { @state.ride.tick() }
  if seconds > 0 { @tick() }
}

// Asks for each check by its key, as the one before it ends, and waits for the last.
pub fn Player.buy(edit self, check_keys: Str) {
  for key in check_keys.chars {
    @press("{key}")
    expect @state.ride.check is not none
    @wait(5)
  }
}

// The screen with its colors.
pub fn Player.styled_screen(edit self) -> List<List<Run>> { @render().runs() }

pub fn Player.line(self, row: Int) -> Str { @screen.lines()[row] }

// What's written under the three dials, such as "52 psi (-10)", from the top down.
pub fn Player.dials(self) -> List<Text> {
  lines = @screen.lines()
  dial_reading_rows.map(row => "{lines[row].cut(')').0.trim()})")
}

pub fn Player.dial(self, gauge: Gauge) -> Text { @dials()[Int(gauge)] }

// Asks for a check, and returns what one dial read at each of its moments, such as "3.25".
pub fn Player.watch(edit self, check_key: Str, gauge: Gauge) -> Map<Text, Text> {
  @press(check_key)
  var seen = Map<Text, Text>()
  for quarters in 1..=20 {
    @tick()
    seen[(F64(quarters) / 4.0).to_fixed(2)] = @dial(gauge)
  }

  seen
}

// The first number after `label` on the screen.
pub fn Player.number_after(self, label: Str) -> Int {
  (_, some(rest)) = @screen.cut_text(label) else panic("no {label} in {@screen}")
  rest[..rest.skip(0, ascii_set("0123456789"))].to_int() else panic("no number after {label}")
}

pub fn Player.fuel(self) -> Int { @number_after("Fuel $") }

// The key that's printed just before the title of a choice or a check.
pub fn Player.key_beside(self, title: Str) -> Text {
  for line in @screen.lines() {
    if line.cut_text(" {title}") is (before, some(_)) and before.char_list() is [.., mark, key] {
      if mark is ' ' | '▸' { return "{key}" }
    }
  }

  panic("no key for {title} in {@screen}")
}

// With the notebook open, marks a diagnosis by the keys that are printed there.
pub fn Player.mark(edit self, named: Faults) {
  @turn_to("Which part fails?")
  @press(@key_beside(named.part.title))
  @turn_to("Which gauge lies?")
  @press(@key_beside(named.bad_gauge.gauge.title) + @key_beside(named.bad_gauge.lie.title))
}

// Each of these goes from the dashboard to the verdict. `marks` are three keys, such as "1tu".
pub fn Player.name(edit self, marks: Str) { @press("n{marks}\r") }

pub fn Player.diagnose(edit self, named: Faults) {
  @press("n")
  @mark(named)
  @press("\r")
}

pub fn Player.solve(edit self) { @diagnose(game.hidden_faults(@state)) }

// Both pages of the master's notebook, which has to be open.
pub fn Player.both_pages(edit self) -> Text {
  @press("\t")
  other = copy @screen
  @press("\t")
  "{@screen}\n{other}"
}

fn Player.turn_to(edit self, heading: Str) {
  if not @screen.contains(heading) { @press("\t") }
}
