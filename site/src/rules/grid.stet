// The cutaway is a grid of square cells, numbered row by row from the top left.

pub const columns = 41
pub const sky_rows = 18
pub const soil_rows = 10
pub const rows = sky_rows + soil_rows
pub const cell_count = columns * rows
pub const first_underground = columns * sky_rows
pub const middle_column = columns / 2

pub type Cell = Int where 0 <= it < cell_count

pub table Side | dx: Int | dy: Int {
  up           | 0       | -1
  right        | 1       | 0
  down         | 0       | 1
  left         | -1      | 0
}

pub table opposite(side: Side) -> Side {
  :up    => :down
  :right => :left
  :down  => :up
  :left  => :right
}

pub fn column_of(cell: Cell) -> Int { cell % columns }
pub fn row_of(cell: Cell) -> Int { cell / columns }
pub fn is_underground(cell: Cell) -> Bool { cell >= first_underground }

// A cell that stands on the ground is at level 1, and the top row of soil is at level 0.
pub fn level_of(cell: Cell) -> Int { sky_rows - row_of(cell) }

// Each level is half a meter.
pub fn meters(levels: Int) -> Text { "{F64(levels) / 2.0} m" }

pub fn cell_at(column: Int, row: Int) -> Cell? {
  if 0 <= column < columns and 0 <= row < rows { row * columns + column } else { none }
}

// The cell that's `across` columns to the right of the middle, at the given level.
pub fn spot(across: Int, level: Int) -> Cell {
  cell_at(middle_column + across, sky_rows - level) else panic("that spot is off the grid")
}

// Neither of these can be built on. Pellets that aren't needed yet are piled on the heap.
pub const queen_cell: Cell = spot(0, -2)
pub const heap_cell: Cell = spot(-7, 1)

pub fn neighbor(cell: Cell, side: Side) -> Cell? {
  match side {
    :up => Cell.of(cell - columns)
    :down => Cell.of(cell + columns)
    :left => if column_of(cell) == 0 { none } else { cell - 1 }
    :right => if column_of(cell) == columns - 1 { none } else { cell + 1 }
  }
}

pub fn neighbors(cell: Cell) -> List<Cell> { Side.all.filter_map(side => neighbor(cell, side)) }

// All the cells that can be reached from `start`, which is one of them.
pub fn flood(start: Cell, can_step: fn(Cell, Side, Cell) -> Bool) -> Set<Cell> {
  var found = Set.of([start]), pending: List<Cell> = [start]
  while pending.pop() is some(from) {
    for side in Side.all {
      to = neighbor(from, side) else continue
      if found.has(to) or not can_step(from, side, to) { continue }
      found.add(to)
      pending.push(to)
    }
  }

  found
}

test "a neighbor is one step away, and never round the edge" (cell: Cell, side: Side) {
  expect neighbor(cell, side) == cell_at(column_of(cell) + side.dx, row_of(cell) + side.dy)
}

expect neighbors(0) == [1, columns]
expect is_underground(spot(-20, 0)) and not is_underground(spot(20, 1))
expect meters(4) == "2 m" and meters(5) == "2.5 m"
