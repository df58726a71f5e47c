// Finds a place on the map for each link's mark and arrow, which take two cells side by side.
import ./sketch { Cell, Curve }

// `cell` has the mark of link `id`, and the arrow is on its right.
pub data Mark { id: Size, cell: Cell }

// `taken` has the cells that a label or a mark covers, and `junctions` the middle of the time of
// each junction in sight.
pub data Room { columns: Size, rows: Size, taken: Set<Cell>, junctions: List<Cell> }

// Returns a mark for each curve, in the order to draw them. A mark goes at the middle of its curve,
// or beside whatever would hide it there. One that has no room stays, below the rest.
pub fn place(curves: [Curve], take room: Room) -> List<Mark> {
  var placed = List<Mark>(), hidden = List<Mark>(), crowded_out = List<Mark>()

  // Where two marks want the same cells, the later link keeps them, since its line is drawn over
  // the earlier one's. So the last link goes first.
  for id, curve in reverse curves {
    mark = Mark { id, cell: curve.middle().cell().moved(-1, 0) }
    if room.is_free(mark.cell) {
      room.fill(mark.cell)
      placed.push(mark)
    } else if room.has(curve.between_ends().cell()) {
      hidden.push(mark)
    } else {
      crowded_out.push(mark)
    }
  }

  // The labels hide the whole line of the shortest links, so those choose first.
  for mark in hidden.sorted_by(it => (curves[it.id].span(), it.id)) {
    if room.nearest_free(curves[mark.id].between_ends().cell()) is some(cell) {
      room.fill(cell)
      placed.push(Mark { ..mark, cell })
    } else {
      crowded_out.push(mark)
    }
  }

  crowded_out + placed
}

fn Room.has(self, cell: Cell) -> Bool { 0 <= cell.column < @columns and 0 <= cell.row < @rows }

fn both_cells(first: Cell) -> [Cell; 2] { [first, first.moved(1, 0)] }

fn Room.is_free(self, first: Cell) -> Bool {
  both_cells(first).all(cell => @has(cell) and not @taken.has(cell))
}

fn Room.fill(edit self, first: Cell) { @taken.extend(both_cells(first)) }

// Looks along this row and the one above, which are the two between a junction and the one below
// it. It stops at the next junction on each side, past which a mark would seem to be another
// link's.
fn Room.nearest_free(self, wanted: Cell) -> Cell? {
  Cell { column, row } = wanted
  var left = -1, right: Int = @columns
  for other in @junctions {
    if (other.row - row).abs() > 1 { continue }
    if other.column < column { left = max(left, other.column) }
    if other.column > column { right = min(right, other.column) }
  }

  for distance in 0..max(column - left, right - column) {
    for at in [column - distance - 1, column + distance] {
      for line in [row, row - 1] {
        cell = Cell { column: at, row: line }
        if left < at and at + 1 < right and @is_free(cell) { return cell }
      }
    }
  }

  none
}
