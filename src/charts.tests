// Reads the dials and the traces back off the whole screen, dot by dot, as a player would.
import math { pi }
import ./gauges { Gauge }
import ./layout { scene_labels_row }
import ./player { Player, left }
import ./ride { Sample }
import ./scenes { Check }
import ./shifts { Shift }
import ./style
import ./taxis { pair_of }

type Grid = List<List<Char>>

const axis_column = 17
const first_chart_column = 19

// A gauge's rows of the screen, and the numbers at the ends of its axis.
data Panel { rows: Grid, top: Int, low: Int, high: Int }

fn text_of(cells: [Char]) -> Text { cells.map(cell => "{cell}").join("") }

fn axis_number(row: [Char]) -> Int {
  text_of(row[axis_column - 3..axis_column]).trim().to_int() else panic("the axis has no number")
}

fn panel_titled(screen: Str, title: Str) -> Panel {
  grid = screen.lines().map(line => line.pad_end(200).char_list())
  for top, first in grid {
    if first[axis_column] != '┐' { continue }
    last = grid[top..].find_where(row => row[axis_column] == '┘') else panic("the axis has no end")
    rows = copy grid[top..top + last + 1]
    if rows.any(row => text_of(row[..axis_column - 3]).trim() == title) {
      return Panel { rows, top, low: axis_number(rows[last]), high: axis_number(first) }
    }
  }

  panic("no {title} in {screen}")
}

// Unicode numbers a Braille cell's dots down its left and then its right, and the lowest two last.
fn has_dot(rows: Grid, x: Int, y: Int) -> Bool {
  code = Int(rows[y / 4][x / 2]) - 0x2800
  bit = if y % 4 == 3 { 6 + x % 2 } else { 3 * (x % 2) + y % 4 }
  0 <= code < 256 and ((code >> bit) & 1) == 1
}

// 0 if no row of dots is nearer to `value` than row `y`, 1 if that row is below it, and -1 if
// above.
fn Panel.side(self, y: Int, value: Int) -> Int {
  span = @high - @low
  gap = y * span - (@high - value) * (@rows.size * 4 - 1)
  if 2 * gap.abs() <= span { 0 } else { gap.sign() }
}

// The samples that a chart of `columns` has room for. The oldest go first, a cell at a time.
fn latest(samples: [Sample], columns: Int) -> [Sample] {
  var first = 0
  while samples.size - first > 2 * columns { first += 2 }
  samples[first..]
}

fn expect_trace(panel: Panel, gauge: Gauge, samples: [Sample], columns: Int) {
  for x in 0..2 * columns {
    dots = List
      .filled_by(panel.rows.size * 4, y => y)
      .filter(y => { has_dot(panel.rows, 2 * first_chart_column + x, y) })

    sample = samples.get(x) else {
      expect dots.is_empty()
      continue
    }

    (needle, reference) = (sample.needles.on(gauge), sample.reference.on(gauge))
    previous = samples[max(x - 1, 0)].needles.on(gauge)
    is_dotted = x % 2 == 0
    expect dots.any(y => panel.side(y, needle) == 0)
    if is_dotted { expect dots.any(y => panel.side(y, reference) == 0) }

    // The line has no gaps, and any other dot is on the way from the needle's last place.
    for y in 0..panel.rows.size * 4 {
      if panel.side(y, needle) * panel.side(y, previous) < 0 { expect dots.has(y) }
    }

    expect dots.all(y => {
      panel.side(y, needle) == 0
        or panel.side(y, needle) != panel.side(y, previous)
        or (is_dotted and panel.side(y, reference) == 0)
    })
  }
}

fn expect_dial(panel: Panel, gauge: Gauge, now: Sample) {
  needle = now.needles.on(gauge)
  gap = needle - now.reference.on(gauge)
  reading = "{needle} {gauge.unit} ({if gap > 0 { "+" } else { "" }}{gap})"
  row = panel.rows.find_where(cells => text_of(cells[..axis_column - 3]).trim() == reading)
  pivot_y = 4 * (row else panic("no {reading} under the dial")) - 1

  // Inside the arc, which is 11 dots out, every dot is on a line from the pivot to the reading.
  angle = pi * F64(needle - panel.low) / F64(panel.high - panel.low)
  var reach = 0.0
  for x in 0..28 {
    for y in pivot_y - 11..=pivot_y {
      (across, up) = (F64(13 - x), F64(pivot_y - y))
      if not has_dot(panel.rows, x, y) or across * across + up * up > 100.0 { continue }
      expect (across * angle.sin() - up * angle.cos()).abs() < 0.75
      reach = max(reach, across * angle.cos() + up * angle.sin())
    }
  }

  expect reach > 8.0
}

// Each scene's label starts above its first sample, unless a later label covers it.
fn expect_labels(row: Str, samples: [Sample], columns: Int) {
  var expected = List.filled(columns + 10, ' ')
  for x, sample in samples {
    if sample.tick != 0 { continue }
    for at, letter in "╷{sample.scene.label()}".pad_end(10).char_list() {
      expected[x / 2 + at] = letter
    }
  }

  expect row.trim_end()
    == (" ".repeat(first_chart_column) + text_of(expected[..columns])).trim_end()
}

fn expect_instruments(player: Player, screen_columns: Int) {
  columns = screen_columns - first_chart_column
  history = player.state.ride.samples()
  samples = latest(history, columns)
  expect_labels(player.line(scene_labels_row), samples, columns)
  for gauge in Gauge.all {
    panel = panel_titled(player.screen, gauge.title)
    expect panel.low == gauge.low and panel.high == gauge.high
    expect_trace(panel, gauge, samples, columns)
    expect_dial(panel, gauge, history.last() else player.state.ride.now())
  }
}

test "in every taxi, each dial and each chart shows its own gauge, during the ride and after it" {
  set_time_limit(120s)
  part = each(Shift.ordinary.parts())
  for hidden in Shift.ordinary.pairs().filter(pair => pair.part == part) {
    var player = Player.riding(hidden, street: :neptuno)
    expect_instruments(player, 80)

    // Six scenes just fit on a chart.
    player.skip(5)
    for check in Check.all {
      player.state.ride.request(check)
      player.skip(5)
    }

    expect_instruments(player, 80)
    player.skip(7)
    expect_instruments(player, 80)
    player.press("n1tu\r")
    expect_instruments(player, 80)
  }
}

test "the instruments keep up at every tick, as the charts scroll in a window of any shape" {
  set_time_limit(120s)
  (columns, rows) = each((80, 24), (81, 26), (93, 41))
  var player = Player.riding(pair_of(:fan_belt, :oil, :backwards))
  player.session.resize((columns, rows))
  for tick in 0..160 {
    if tick == 23 { player.press("e") }
    if tick == 110 { player.press("r") }
    player.tick()
    expect_instruments(player, columns)
  }
}

test "a gauge's needle and trace have its title's color, and its dotted line is dim" {
  // All three of this taxi's needles are well away from their dotted lines.
  var player = Player.riding(pair_of(:radiator, :charge, :backwards), street: :la_rampa)
  player.skip(4)
  screen = player.styled_screen()
  for gauge in Gauge.all {
    panel = panel_titled(player.screen, gauge.title)
    var in_dial = Set<Bool>(), in_chart = Set<Bool>()
    for runs in screen[panel.top..panel.top + panel.rows.size] {
      var column = 0
      for run in runs {
        if run.text.contains(gauge.title) { expect run.style == style.of_gauge(gauge) }
        for cell in run.text.chars {
          if cell is '⠁'..='⣿' {
            expect run.style == style.of_gauge(gauge) or run.style == style.faint
            edit seen = if column < axis_column { in_dial } else { in_chart }
            seen.add(run.style.dim)
          }

          column += 1
        }
      }
    }

    expect in_dial.size == 2 and in_chart.size == 2
  }
}

// Which column of a chart's dots the marker is in. It has to be the same one in every row.
fn marker_place(screen: Str) -> Int {
  var places = Set<Int>()
  for gauge in Gauge.all {
    for row in panel_titled(screen, gauge.title).rows {
      for column, cell in row[first_chart_column..] {
        if cell == '▌' { places.add(2 * column) }
        if cell == '▐' { places.add(2 * column + 1) }
      }
    }
  }

  [place] = places.keys() else panic("there isn't one marker in {screen}")
  place
}

test "the marker is in view and on its moment's dots, and hides none, in a window of any shape" {
  set_time_limit(120s)
  (screen_columns, rows) = each((80, 24), (81, 26), (93, 41))
  var player = Player.riding(pair_of(:fan_belt, :oil, :backwards))
  player.session.resize((screen_columns, rows))
  player.skip(6)
  player.tick()
  player.press("e")
  player.skip(34)
  player.press(each("p", "n1tu\r"))

  (history, columns) = (player.state.ride.samples(), screen_columns - first_chart_column)
  for at in reverse 0..history.size - 1 {
    player.press(left)
    samples = history[at - marker_place(player.screen)..].first_items(2 * columns)
    expect samples.size >= 2 * columns - 1
    expect_labels(player.line(scene_labels_row), samples, columns)
    for gauge in Gauge.all {
      panel = panel_titled(player.screen, gauge.title)
      expect_trace(panel, gauge, samples, columns)
      expect_dial(panel, gauge, history[at])
    }
  }
}
