// Reads the notebook's table of findings back off the screen.
import ./gauges { Gauge, Readings }
import ./layout { findings_heading_row, first_findings_row }
import ./player { Player }
import ./scenes { Scene }
import ./shifts { Shift }
import ./taxis { hot_taxi }

// A column of the notebook's table: where the needles rested, and their gaps from a healthy taxi's.
pub data Finding { scene: Scene, needles: Readings, gaps: Readings }

pub fn row_for(gauge: Gauge) -> Int { first_findings_row + Int(gauge) }

fn table_cells(line: Str) -> List<Text> {
  line.split_text("│").map(cell => cell.words().list().join(" "))
}

// A scene's three cells, from the top down. Each is like "107 +27", or else is empty.
pub fn read_column(screen: Str, scene: Scene) -> List<Text> {
  lines = screen.lines()
  headings = table_cells(lines[findings_heading_row])
  column = headings.find(scene.label()) else panic("no column for {scene}")
  Gauge.all.map(gauge => {
    cells = table_cells(lines[row_for(gauge)])
    expect cells[0] == gauge.title
    cells[column]
  })
}

// The needle and the gap in one cell, unless it's empty.
fn read_cell(cell: Str) -> (Int, Int)? {
  if cell.is_empty() { return none }

  [needle, gap] = cell.words().filter_map(word => word.to_int()) else panic("can't read {cell}")
  (needle, gap)
}

pub fn read_findings(screen: Str) -> List<Finding> {
  scenes.all_scenes().filter_map(scene => {
    [temperature, oil, charge] = read_column(screen, scene).filter_map(read_cell) else return none
    Finding {
      scene,
      needles: Readings { temperature: temperature.0, oil: oil.0, charge: charge.0 },
      gaps: Readings { temperature: temperature.1, oil: oil.1, charge: charge.1 },
    }
  })
}

test "the notebook lists what has been seen, and the taxi waits while it's open" {
  var player = Player.riding(hot_taxi)
  player.wait(5)
  player.press("h")
  player.wait(5)
  player.press("n")
  player.wait(60)
  expect player.screen.contains("Temperature │107 +27│       │       │       │ 89 +15│       │")
  expect player.screen.contains("Oil         │ 38  -8│       │       │       │ 50   0│       │")
  expect not player.screen.contains("…")
  player.press("n")
  expect player.fuel() == 26
}

test "a gap in the findings is dim only if it's 0" {
  var player = Player.riding(hot_taxi)
  player.skip(5)
  player.press("n")
  screen = player.styled_screen()
  expect screen[row_for(:temperature)].any(run => run.text.contains("+27") and not run.style.dim)
  expect screen[row_for(:charge)].any(run => run.text.contains(" 0") and run.style.dim)
}

test "each column of the notebook has what the dials showed as its scene ended, or else nothing" {
  set_time_limit(120s)
  part = each(Shift.ordinary.parts())
  for hidden in Shift.ordinary.pairs().filter(pair => pair.part == part) {
    var player = Player.riding(hidden), seen = List<Finding>()
    for scene in scenes.all_scenes() {
      if scene is :check(check) { player.press(player.key_beside(check.title)) }
      player.skip(4)
      player.press("n")
      expect read_findings(player.screen) == seen

      player.press("n")
      player.skip(1)
      dials = player.screen
      player.press("n")
      findings = read_findings(player.screen)
      expect findings.size == seen.size + 1 and findings.starts_with(seen)
      finding = findings[seen.size]
      expect finding.scene == scene
      for gauge in Gauge.all {
        gap = finding.gaps.on(gauge)
        plus = if gap > 0 { "+" } else { "" }
        expect dials.contains(" {finding.needles.on(gauge)} {gauge.unit} ({plus}{gap})")
      }

      seen.push(finding)
      player.press("n")
    }
  }
}
