// A drawing in braille dots. A cell has 2 by 4 of them, which makes them about square.
import extra/tui { Color, Frame, Style }
import ./space { Vector }

pub const dots_across = 2
pub const dots_down = 4

const blank_braille: u32 = 0x2800

// The bit that Unicode gives each dot, by row and then column.
const dot_bits: [[u32; 2]; 4] = [[0x01, 0x08], [0x02, 0x10], [0x04, 0x20], [0x40, 0x80]]

// A cell has only one color, which is that of the last dot drawn in it.
type Cell { dots: u32 = 0, color: Color = :usual }

pub type Sketch { columns: Size, rows: Size, cells: List<Cell> }

pub fn Sketch.new(columns: Size, rows: Size) -> Sketch {
  Sketch { columns, rows, cells: List.filled(columns * rows, Cell {}) }
}

// Points are measured in dots from the top left. Those outside the drawing are left out.
pub fn Sketch.dot(edit self, point: Vector, color: Color) {
  x = point.x.floor().to_int() else return
  y = point.y.floor().to_int() else return
  if not (0 <= x < @columns * dots_across and 0 <= y < @rows * dots_down) { return }

  edit cell = @cells[y / dots_down * @columns + x / dots_across]
  cell.dots |= dot_bits[y % dots_down][x % dots_across]
  cell.color = color
}

pub fn Sketch.line(edit self, from: Vector, to: Vector, color: Color) {
  steps = (to - from).max_abs_component().ceil().to_int() else panic("a line has a finite length")
  for step in 0..steps { @dot(from.mix(to, F64(step) / F64(steps)), color) }
  @dot(to, color)
}

// Cells with no dots keep what the frame had.
pub fn Sketch.paint(self, edit frame: Frame, background: Color) {
  for at, cell in @cells {
    if cell.dots == 0 { continue }
    glyph = Char.of(blank_braille + cell.dots) else panic("every pattern of dots is a character")
    frame.put(at % @columns, at / @columns, "{glyph}", Style { color: cell.color, background })
  }
}
