fn are_neighbors(a: Cell, b: Cell) -> Bool {
  max((a.column - b.column).abs(), (a.row - b.row).abs()) == 1
}

fn is_mud(cell: Cell) -> Bool { not Place.all.any(place => place.covers(cell)) }

fn is_beside(cell: Cell, place: Place) -> Bool {
  (cell.column - place.center.column).abs() <= 2 and (cell.row - place.center.row).abs() <= 1
}

expect route(:nest, :stone).map(cell => (cell.column, cell.row)) == [(1, 1), (1, 2), (1, 3), (1, 4)]
expect route(:den, :den).is_empty()

test "a route is an unbroken line of mud from one place to the other, and the same both ways" {
  (from, to) = (each(Place.all), each(Place.all))
  if from == to { return }
  cells = route(from, to)
  expect cells.all(is_mud)
  expect is_beside(cells[0], from) and is_beside(cells[cells.size - 1], to)
  for at in 1..cells.size { expect are_neighbors(cells[at - 1], cells[at]) }
  expect route(to, from) == cells.reversed()
}

test "a place's edge is mud beside it" {
  place = each(Place.all)
  expect is_mud(place.edge) and is_beside(place.edge, place)
}

test "headings go round the compass" {
  expect heading(:stone, :nest) == :north
  expect heading(:reeds, :den) == :northeast
  expect heading(:stone, :pool) == :east
  expect heading(:nest, :log) == :southeast
  expect heading(:den, :log) == :south
  expect heading(:den, :reeds) == :southwest
  expect heading(:log, :reeds) == :west
  expect heading(:pool, :oak) == :northwest
}

test "a route stays within half a cell of the straight line, and never steps back or sideways" {
  (from, to) = (each(Place.all), each(Place.all))
  (east, south) = (to.center.column - from.center.column, to.center.row - from.center.row)
  var progress = 0
  for cell in route(from, to) {
    (x, y) = (cell.column - from.center.column, cell.row - from.center.row)
    expect 2 * (x * south - y * east).abs() <= max(east.abs(), south.abs())
    expect max(x.abs(), y.abs()) > progress
    progress = max(x.abs(), y.abs())
  }
}

test "every heading is within 30 degrees of the true bearing" {
  (from, to) = (each(Place.all), each(Place.all))
  if from == to { return }
  (east, north) = (to.center.column - from.center.column, from.center.row - to.center.row)
  bearing = F64(east).atan2(F64(north))
  shown = F64(45 * Int(heading(from, to))).to_radians()
  expect (bearing - shown).cos() > F64(30).to_radians().cos()
}
