// Finds a place on the map for each link's mark and arrow, which take two cells side by side.
import ./sketch { Curve }

// A column and a row.
type Cell = (Int, Int)

// `cell` has the mark of link `id`, and the arrow is on its right.
pub data Mark { id: Size, cell: Cell }

// `taken` has the cells that a label or a mark covers, and `junctions` the middle of the time of
// each junction in sight.
pub data Room { columns: Size, rows: Size, taken: Set<Cell>, junctions: List<Cell> }

// Returns a mark for each curve, in the order to draw them. A mark goes at the middle of its curve,
// or beside whatever would hide it there. One that has no room stays, below the rest.
pub fn place(curves: [Curve], take room: Room) -> List<Mark> {
  var placed = List<Mark>(), hidden = List<Mark>(), crowded_out = List<Mark>()
  for id, curve in reverse curves {
    (column, row) = curve.middle().cell()
    mark = Mark { id, cell: (column - 1, row) }
    if room.is_free(mark.cell) {
      room.fill(mark.cell)
      placed.push(mark)
    } else if room.has(curve.between_ends().cell()) {
      hidden.push(mark)
    } else {
      crowded_out.push(mark)
    }
  }

  // The labels hide the whole line of the shortest links, so those choose first.
  for mark in hidden.sorted_by(it => (curves[it.id].span(), it.id)) {
    if room.nearest_free(curves[mark.id].between_ends().cell()) is some(cell) {
      room.fill(cell)
      placed.push(Mark { ..mark, cell })
    } else {
      crowded_out.push(mark)
    }
  }

  crowded_out + placed
}

fn Room.has(self, cell: Cell) -> Bool { 0 <= cell.0 < @columns and 0 <= cell.1 < @rows }

fn both_cells(first: Cell) -> [Cell; 2] { [first, (first.0 + 1, first.1)] }

fn Room.is_free(self, first: Cell) -> Bool {
  both_cells(first).all(cell => @has(cell) and not @taken.has(cell))
}

fn Room.fill(edit self, first: Cell) { @taken.extend(both_cells(first)) }

// Looks along this row and the one above, which are the two between a junction and the one below
// it. It stops at the next junction on each side, past which a mark would seem to be another
// link's.
fn Room.nearest_free(self, wanted: Cell) -> Cell? {
  (column, row) = wanted
  var left = -1, right: Int = @columns
  for (other_column, other_row) in @junctions {
    if (other_row - row).abs() > 1 { continue }
    if other_column < column { left = max(left, other_column) }
    if other_column > column { right = min(right, other_column) }
  }

  for distance in 0..max(column - left, right - column) {
    for at in [column - distance - 1, column + distance] {
      for line in [row, row - 1] {
        if left < at and at + 1 < right and @is_free((at, line)) { return (at, line) }
      }
    }
  }

  none
}
