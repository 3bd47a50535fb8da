// Reads the notebook's table of findings back off the screen.
import ./gauges { Gauge, Readings }
import ./layout { findings_heading_row, first_findings_row }
import ./scenes { Scene }

// A column of the notebook's table: where the needles rested, and their gaps from a healthy taxi's.
pub data Finding { scene: Scene, needles: Readings, gaps: Readings }

pub fn row_for(gauge: Gauge) -> Int { first_findings_row + Int(gauge) }

fn table_cells(line: Str) -> List<Text> {
  line.split_text("│").map(cell => cell.words().list().join(" "))
}

// A scene's three cells, from the top down. Each is like "107 +27", or else is empty.
pub fn read_column(screen: Str, scene: Scene) -> List<Text> {
  lines = screen.lines()
  headings = table_cells(lines[findings_heading_row])
  column = headings.find(scene.label()) else panic("no column for {scene}")
  Gauge.all.map(gauge => {
    cells = table_cells(lines[row_for(gauge)])
    expect cells[0] == gauge.title
    cells[column]
  })
}

// The needle and the gap in one cell, unless it's empty.
fn read_cell(cell: Str) -> (Int, Int)? {
  if cell.is_empty() { return none }

  [needle, gap] = cell.words().filter_map(word => word.to_int()) else panic("can't read {cell}")
  (needle, gap)
}

pub fn read_findings(screen: Str) -> List<Finding> {
  scenes.all_scenes().filter_map(scene => {
    [temperature, oil, charge] = read_column(screen, scene).filter_map(read_cell) else return none
    Finding {
      scene,
      needles: Readings { temperature: temperature.0, oil: oil.0, charge: charge.0 },
      gaps: Readings { temperature: temperature.1, oil: oil.1, charge: charge.1 },
    }
  })
}
