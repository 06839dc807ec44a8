fn drawn(points: [(F64, F64)]) -> List<(Int, Int)> {
  var line = Stroke(0)
  for (x, y) in points { line.extend_to(x, y) }
  line.cells.map(cell => (column_of(cell), row_of(cell)))
}

test "a quick diagonal becomes a staircase" {
  expect drawn([(2.5, 2.5)]) == [(0, 0), (1, 0), (1, 1), (2, 1), (2, 2)]
}

test "a wobble over the edge of a cell is ignored" {
  expect drawn([(1.1, 1.5), (0.5, 2.5)]) == [(0, 0), (0, 1), (0, 2)]
}

test "going back shortens the stroke" { expect drawn([(3.5, 0.5), (1.5, 0.5)]) == [(0, 0), (1, 0)] }

test "a pointer that leaves the grid draws along its edge" {
  expect drawn([(2.5, -30.0)]) == [(0, 0), (1, 0), (2, 0)]
}
