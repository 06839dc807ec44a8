// Builds a ready-made mound from a drawing. Even these are made of pellets that are dug and
// carried.
import ./earth { Earth, Tile }
import ./grid { Cell, heap_cell, is_underground, spot }

table tile_for(mark: u8) -> Tile? {
  '#'  => :wall
  'o'  => :tunnel
  'g'  => :garden
  else => none
}

// Reads a drawing, whose rows are centered on the grid. A row of dashes marks the surface.
pub fn read_drawing(drawing: Str) -> List<(Cell, Tile)> {
  lines = drawing.lines()
  surface = lines.find_where(line => line.starts_with("-")) else panic("a drawing needs a surface")
  var tiles = List<(Cell, Tile)>()
  for row, line in lines {
    level = if row < surface { surface - row } else { surface - row + 1 }
    for column, mark in line.bytes {
      if tile_for(mark) is some(tile) { tiles.push((spot(column - line.size / 2, level), tile)) }
    }
  }

  tiles
}

pub fn build(drawing: Str) -> Earth {
  tiles = read_drawing(drawing)
  var earth = Earth()
  for (cell, _) in tiles {
    if not is_underground(cell) { continue }
    earth.dig(cell)
    while earth.pick_up(cell) is some(pellet) { earth.put_down(pellet, heap_cell) }
  }

  for (cell, tile) in tiles {
    if cell == heap_cell { panic("the drawing builds on the heap") }
    while not earth.shape(cell, tile) {
      pellet = earth.pick_up(heap_cell) else panic("the drawing builds more than it digs")
      earth.put_down(pellet, cell)
    }
  }

  earth
}

test "a drawing is paid for by its holes" {
  earth = build("o#.\n---\n.og")
  expect [spot(-1, 1), spot(0, 1), spot(1, 1)].map(cell => earth.tiles[cell])
    == [:tunnel, :wall, :sky]
  expect [spot(-1, 0), spot(0, 0), spot(1, 0)].map(cell => earth.tiles[cell])
    == [:soil, :tunnel, :garden]
  expect earth.loose(heap_cell) == 8 - 3 - 2
}
