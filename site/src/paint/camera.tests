import ../rules/grid { cell_count }
import ../rules/mounds

type Pixels = Int where 200 <= it <= 4000

fn shows(camera: Camera, cell: Cell) -> Bool {
  (at, start, end) = (center_of(cell), camera.top_left(), camera.bottom_right())
  start.x + 0.5 <= at.x <= end.x - 0.5 and start.y + 0.5 <= at.y <= end.y - 0.5
}

test "a picture of any shape shows all that the player is working on" (
  drawn: List<Cell>,
  cursor: Cell?,
  width: Pixels,
  height: Pixels,
) {
  var colony = mounds.founding()
  colony.draw(drawn, :tunnel)
  camera = framing(colony, cursor, point(F64(width), F64(height)))

  expect shows(camera, heap_cell)
  if cursor is some(cell) { expect shows(camera, cell) }
  for cell in 0..cell_count {
    if colony.works.target(cell).is_made() { expect shows(camera, cell) }
  }
}
