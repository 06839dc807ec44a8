// The proof that dead ends get no draft. Nothing in this file runs.
//
// A dead end is any set of cells that has only one way in, however long or branched it is. Adding
// up its cells one at a time shows that as much air crosses its border inward as outward. With a
// single door, that leaves nothing to go through the door.
import ./draft { Draft }
import ./grid { Cell, Side, cell_count, columns, neighbor }
import ./maze { is_open }

spec fn is_door(draft: Draft, region: Set<Int>, cell: Cell, side: Side) -> Bool {
  next = neighbor(cell, side) else return false
  region.has(cell) and not region.has(next) and is_open(draft.maze.tiles, cell, side)
}

pub proof fn dead_ends_get_no_draft(draft: Draft, region: Set<Int>, door: Cell, door_side: Side) {
  require every cell: Cell {
    every side: Side {
      is_door(draft, region, cell, side) == (cell == door and side == door_side)
    }
  }

  claim draft.flow(door, door_side) == 0

  add_up(draft, region, door, door_side, cell_count)
  nothing_falls_outside(draft, region, cell_count - columns, cell_count)
}

// The flow from a cell of the region to a neighbor that's in the region too.
spec fn inner_flow(draft: Draft, region: Set<Int>, number: Int, side: Side) -> Int {
  cell = Cell.of(number) else return 0
  next = neighbor(cell, side) else return 0
  if region.has(cell) and region.has(next) { draft.flow(cell, side) } else { 0 }
}

// All the inner flow that goes down from the cells before `end`.
spec fn falling(draft: Draft, region: Set<Int>, end: Int) -> Int {
  if end <= 0 { return 0 }
  falling(draft, region, end - 1) + inner_flow(draft, region, end - 1, :down)
}

proof fn nothing_falls_outside(draft: Draft, region: Set<Int>, start: Int, end: Int) {
  require cell_count - columns <= start <= end
  claim falling(draft, region, end) == falling(draft, region, start)

  if end > start { nothing_falls_outside(draft, region, start, end - 1) }
}

// What a cell gets from the cells before it, it passes to those after it, or out through the door.
proof fn one_cell(draft: Draft, region: Set<Int>, door: Cell, door_side: Side, cell: Cell) {
  require every side: Side {
    is_door(draft, region, cell, side) == (cell == door and side == door_side)
  }

  claim inner_flow(draft, region, cell - 1, :right)
      + inner_flow(draft, region, cell - columns, :down)
    == inner_flow(draft, region, cell, :right)
      + inner_flow(draft, region, cell, :down)
      + (if cell == door { draft.flow(door, door_side) } else { 0 })
}

// The region's cells before `end` send out no air overall.
proof fn add_up(draft: Draft, region: Set<Int>, door: Cell, door_side: Side, end: Int) {
  require 0 <= end <= cell_count
  require every cell: Cell {
    every side: Side {
      is_door(draft, region, cell, side) == (cell == door and side == door_side)
    }
  }

  claim inner_flow(draft, region, end - 1, :right)
      + falling(draft, region, end)
      - falling(draft, region, end - columns)
      + (if door < end { draft.flow(door, door_side) } else { 0 })
    == 0

  if end > 0 {
    add_up(draft, region, door, door_side, end - 1)
    one_cell(draft, region, door, door_side, end - 1)
  }
}
