// The hollows that are cut into the mound and the ground.
import browser
import ../rules/earth { Tile }
import ../rules/grid { Cell, cell_count, neighbor, neighbors, queen_cell }
import ../rules/maze { is_open }
import ./shapes { Pen, add_line, add_oval, center_of, doorway, heart_of, point, stroke }

pub fn paint(pen: Pen, tiles: [Tile]) {
  paint_hollows(pen, tiles, 0.08, "rgba(255,205,150,0.25)")
  paint_hollows(pen, tiles, 0.02, "#47231a")
  paint_hollows(pen, tiles, -0.04, "#22110f")
}

fn paint_hollows(pen: Pen, tiles: [Tile], swell: F64, color: Str) {
  pen.begin_path()
  for cell in 0..cell_count {
    if tiles[cell].is_hollow() { add_passages(pen, tiles, cell) }
  }

  stroke(pen, 0.58 + 2.0 * swell, color)

  pen.fill_style = color
  pen.begin_path()
  for cell in 0..cell_count {
    if cell == queen_cell { add_oval(pen, heart_of(cell), 0.85 + swell, 0.58 + swell) }
    if tiles[cell] == :garden { add_oval(pen, heart_of(cell), 0.58 + swell, 0.56 + swell) }
    if starts_a_room(tiles, cell) { add_oval(pen, center_of(cell) + point(0.5, 0.5), 0.6, 0.6) }
  }

  pen.fill()
}

// Adds a curve between each two of a cell's doorways, or a stub if it's the end of a tunnel.
fn add_passages(pen: Pen, tiles: [Tile], cell: Cell) {
  heart = heart_of(cell)
  doors = neighbors(cell).filter(next => tiles[next].is_hollow()).map(next => doorway(cell, next))
  if doors.size < 2 { add_line(pen, heart, doors.first() else center_of(cell)) }
  for i, start in doors {
    for end in doors[..i] {
      pen.move_to(start.x, start.y)
      pen.quadratic_curve_to(heart.x, heart.y, end.x, end.y)
    }
  }
}

// Whether this is the top left of four hollow cells in a square, which have no pillar between them.
fn starts_a_room(tiles: [Tile], cell: Cell) -> Bool {
  right = neighbor(cell, :right) else return false
  is_open(tiles, cell, :down) and is_open(tiles, right, :down)
}
