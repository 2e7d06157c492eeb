// The lie of the land: the grid of cells, the places on it, and the routes between them.

pub const columns = 19
pub const rows = 11

pub type Column = Int where 0 <= it < columns
pub type Row = Int where 0 <= it < rows

// Row 0 is the north edge.
pub data Cell { column: Column, row: Row }

pub const all_cells: List<Cell> =
  List.filled_by(columns * rows, at => Cell { column: at % columns, row: at / columns })

pub type Heading = north | northeast | east | southeast | south | southwest | west | northwest

// A place is three cells wide, and takes no prints. An animal that pauses there stands on `edge`,
// a cell of mud beside it.
pub table Place | center: Cell                 | edge: Cell {
  nest          | Cell { column: 1, row: 0 }   | Cell { column: 2, row: 1 }
  oak           | Cell { column: 8, row: 1 }   | Cell { column: 8, row: 2 }
  den           | Cell { column: 15, row: 0 }  | Cell { column: 14, row: 1 }
  pool          | Cell { column: 17, row: 6 }  | Cell { column: 15, row: 6 }
  log           | Cell { column: 12, row: 10 } | Cell { column: 12, row: 9 }
  reeds         | Cell { column: 4, row: 10 }  | Cell { column: 4, row: 9 }
  stone         | Cell { column: 1, row: 5 }   | Cell { column: 3, row: 5 }
}

pub fn Place.covers(self, cell: Cell) -> Bool {
  cell.row == @center.row and (cell.column - @center.column).abs() <= 1
}

// Returns the cells of mud on the straight line from one place to another, in order.
pub fn route(from: Place, to: Place) -> List<Cell> {
  (start, end) = (from.center, to.center)
  steps = max((end.column - start.column).abs(), (end.row - start.row).abs())
  var cells = List<Cell>()
  for step in 1..steps {
    cell = Cell {
      column: part_way(start.column, end.column, step, steps),
      row: part_way(start.row, end.row, step, steps),
    }

    if not from.covers(cell) and not to.covers(cell) { cells.push(cell) }
  }

  cells
}

// A half rounds up whichever end is the start, so that the way back has the same cells.
fn part_way(start: Int, end: Int, step: Int, steps: Int) -> Int {
  (2 * (start * (steps - step) + end * step) + steps) / (2 * steps)
}

// Returns the point of the compass that best fits the route between two different places.
pub fn heading(from: Place, to: Place) -> Heading {
  east = to.center.column - from.center.column
  south = to.center.row - from.center.row
  if east.abs() > 3 * south.abs() {
    return if east > 0 { :east } else { :west }
  }

  if south.abs() > 3 * east.abs() {
    return if south > 0 { :south } else { :north }
  }

  diagonal(east > 0, south > 0)
}

table diagonal(is_east: Bool, is_south: Bool) -> Heading {
  true  | true  => :southeast
  true  | false => :northeast
  false | true  => :southwest
  false | false => :northwest
}
