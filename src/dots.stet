// Fine drawing with Braille characters, each of which is a cell of two dots by four.
import extra/tui { Frame, Style }

pub const per_column = 2
pub const per_row = 4

const blank_braille = 0x2800

// The bit of a Braille character for each of its dots, by row and then by column.
const dot_bits: [[u8; 2]; 4] = [[0x01, 0x08], [0x02, 0x10], [0x04, 0x20], [0x40, 0x80]]

// Dots are counted from the top left.
pub type Dots { cells: Map<(Int, Int), u8> }

pub fn Dots.new() -> Dots { Dots { cells: Map() } }

pub fn Dots.add(edit self, x: Int, y: Int) {
  edit cell = @cells.get_or_insert((x.floor_div(per_column), y.floor_div(per_row)), 0)
  cell = cell | dot_bits[y.floor_mod(per_row)][x.floor_mod(per_column)]
}

// Adds the dots at `x` that lead to `y` from a neighbor at `previous_y`, so a trace has no gaps.
pub fn Dots.join(edit self, x: Int, previous_y: Int, y: Int) {
  @add(x, y)
  for between in min(previous_y, y) + 1..max(previous_y, y) { @add(x, between) }
}

// A cell has one color, so where it also has dots from `behind`, those are kept in this style.
pub fn Dots.draw(self, edit frame: Frame, style: Style, behind: Dots = Dots.new()) {
  for (column, row), own_bits in @cells {
    bits = own_bits | (behind.cells.get((column, row)) else 0)
    glyph = Char.of(blank_braille + u32(bits)) else panic("every Braille pattern is a character")
    frame.put(column, row, "{glyph}", style)
  }
}
