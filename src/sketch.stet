// Curves for a terminal, in Braille dots. Each cell has two dots across and four down, which makes
// the dots about square.
import extra/tui { Color, Frame, Style }

// A position on the screen, in characters. It may be outside the frame.
pub data Cell { column: Int, row: Int }

// Returns the cell that's this many columns to the right, and rows down.
pub fn Cell.moved(self, across: Int, down: Int) -> Cell {
  Cell { column: @column + across, row: @row + down }
}

pub fn Cell.center(self) -> Point {
  Point { x: F64(@column) * 2.0 + 1.0, y: F64(@row) * 4.0 + 2.0 }
}

// A position in dots. It may be far outside the sketch.
pub data Point { x: F64, y: F64 }

// Returns the cell that this point is in.
pub fn Point.cell(self) -> Cell {
  Cell { column: whole(@x).floor_div(2), row: whole(@y).floor_div(4) }
}

fn whole(dots: F64) -> Int { dots.floor().to_int() else panic("a point is on the map") }

fn halfway(a: Point, b: Point) -> Point { Point { x: (a.x + b.x) / 2.0, y: (a.y + b.y) / 2.0 } }

// A quadratic Bézier curve.
pub data Curve { start: Point, control: Point, end: Point }

// Returns a curve whose middle is `bend` dots to one side of the straight line. The ends must
// differ.
pub fn Curve.between(start: Point, end: Point, bend: F64) -> Curve {
  (across, down) = (end.x - start.x, end.y - start.y)
  scale = 2.0 * bend / (across * across + down * down).sqrt()
  middle = halfway(start, end)
  Curve { start, control: Point { x: middle.x - down * scale, y: middle.y + across * scale }, end }
}

pub fn Curve.middle(self) -> Point { halfway(halfway(@start, @control), halfway(@control, @end)) }

// This is where the middle would be with no bend.
pub fn Curve.between_ends(self) -> Point { halfway(@start, @end) }

// Returns how far apart the ends are, as the dots across plus the dots down.
pub fn Curve.span(self) -> F64 { (@end.x - @start.x).abs() + (@end.y - @start.y).abs() }

// Each of the eight arrows covers 45°, so a level or upright one is nearest within 22.5° of its
// axis. There a line goes 1 / tan(22.5°), or about 2.4, times as far along the axis as across it.
const straight_ratio = 2.4

// Returns the arrow that's nearest to the curve's direction at its middle.
pub fn Curve.arrow(self) -> Str {
  (across, down) = (@end.x - @start.x, @end.y - @start.y)
  if across.abs() > straight_ratio * down.abs() {
    return if across > 0.0 { "→" } else { "←" }
  }

  if down.abs() > straight_ratio * across.abs() {
    return if down > 0.0 { "↓" } else { "↑" }
  }

  if down > 0.0 {
    if across > 0.0 { "↘" } else { "↙" }
  } else {
    if across > 0.0 { "↗" } else { "↖" }
  }
}

pub type Stroke = dotted | thin | thick

// A `highlight` is a background color for the cells that the curve crosses.
pub data Pen { stroke: Stroke, color: Color, highlight: Color? = none }

// What's drawn in one cell. It has only one color, so it takes that of the last curve to cross it.
data Glyph { dots: u8 = 0, color: Color = :usual, highlight: Color? = none }

pub type Sketch { columns: Size, rows: Size, glyphs: List<Glyph> }

pub fn Sketch.new(columns: Size, rows: Size) -> Sketch {
  Sketch { columns, rows, glyphs: List.filled(columns * rows, Glyph {}) }
}

// Halves the curve until each piece is one dot, and skips the pieces that are out of sight. So the
// time that it takes depends only on the part that shows.
pub fn Sketch.draw(edit self, curve: Curve, pen: Pen) {
  Curve { start, control, end } = curve
  (left, right) = (min(start.x, min(control.x, end.x)), max(start.x, max(control.x, end.x)))
  (top, bottom) = (min(start.y, min(control.y, end.y)), max(start.y, max(control.y, end.y)))
  if right < 0.0 or bottom < 0.0 or left > F64(@columns * 2) or top > F64(@rows * 4) { return }

  middle = curve.middle()
  size = if pen.stroke is :dotted { 4.0 } else { 1.0 }
  if right - left > size or bottom - top > size {
    @draw(Curve { start, control: halfway(start, control), end: middle }, pen)
    @draw(Curve { start: middle, control: halfway(control, end), end }, pen)
    return
  }

  (x, y) = (whole(middle.x), whole(middle.y))
  @set_dot(x, y, pen)
  if pen.stroke is :thick {
    if right - left > bottom - top { @set_dot(x, y - 1, pen) } else { @set_dot(x - 1, y, pen) }
  }
}

// The bit of each dot in a Braille character, by row and then column.
const dot_bits: [[u8; 2]; 4] = [[0x01, 0x08], [0x02, 0x10], [0x04, 0x20], [0x40, 0x80]]

fn Sketch.set_dot(edit self, x: Int, y: Int, pen: Pen) {
  if not (0 <= x < @columns * 2 and 0 <= y < @rows * 4) { return }
  edit glyph = @glyphs[y / 4 * @columns + x / 2]
  glyph.dots |= dot_bits[y % 4][x % 2]
  glyph.color = pen.color
  glyph.highlight = pen.highlight else glyph.highlight
}

// Paints the cells that have dots.
pub fn Sketch.paint(self, edit frame: Frame, background: fn(Cell) -> Color) {
  for index, glyph in @glyphs {
    if glyph.dots == 0 { continue }
    cell = Cell { column: index % @columns, row: index / @columns }
    braille = Char.of(0x2800 + u32(glyph.dots)) else panic("all 256 patterns are characters")
    style = Style { color: glyph.color, background: glyph.highlight else background(cell) }
    frame.put(cell.column, cell.row, "{braille}", style)
  }
}
