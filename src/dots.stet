// Line drawing with Braille characters, which give each cell two by four nearly square dots.
import extra/tui { Frame, Style }
import ./axes { Vector, nearest }

pub const dots_per_column = 2
pub const dots_per_row = 4

const blank_braille = 0x2800
const dot_bits: [[u8; 2]; 4] = [[0x01, 0x08], [0x02, 0x10], [0x04, 0x20], [0x40, 0x80]]

data Cell { bits: u8 = 0, style: Style = Style {} }

pub type Dots { columns: Size, rows: Size, cells: List<Cell> }

pub fn Dots.new(columns: Size, rows: Size) -> Dots {
  Dots { columns, rows, cells: List.filled(columns * rows, Cell {}) }
}

// The column and row of the cell that has a dot. Dots are counted from the top left.
pub fn cell_of(dot: Vector) -> (Int, Int) {
  (nearest(dot.x).floor_div(dots_per_column), nearest(dot.y).floor_div(dots_per_row))
}

// A cell has one style, so a later line takes over each cell that it passes through.
pub fn Dots.line(edit self, from: Vector, to: Vector, style: Style) {
  steps = max(nearest((to - from).max_abs_component().ceil()), 1)
  for step in 0..=steps { @plot(from.mix(to, F64(step) / F64(steps)), style) }
}

fn Dots.plot(edit self, dot: Vector, style: Style) {
  (column, row) = cell_of(dot)
  if not (0 <= column < @columns and 0 <= row < @rows) { return }

  edit cell = @cells[row * @columns + column]
  cell.bits |= dot_bits[nearest(dot.y) % dots_per_row][nearest(dot.x) % dots_per_column]
  cell.style = style
}

pub fn Dots.paint(self, edit frame: Frame) {
  for index, cell in @cells {
    if cell.bits == 0 { continue }
    glyph = Char.of(blank_braille + u32(cell.bits)) else panic("every pattern is a character")
    frame.put(index % @columns, index / @columns, "{glyph}", cell.style)
  }
}

test "a line is clipped to the grid" {
  var grid = Dots.new(3, 1), frame = Frame.new((3, 1))
  grid.line(Vector { x: -5, y: -5 }, Vector { x: 9, y: 9 }, Style {})
  grid.paint(edit frame)
  expect frame.text().trim() == "⠑⢄"
}
