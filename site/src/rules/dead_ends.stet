// The proof that dead ends get no draft. Nothing in this file runs in the game.
//
// A dead end has one door, which is one tile wide, and has no loop in it. Behind that door it may
// be of any length and width, and may branch.
import ./draft { Draft }
import ./earth { Tile }
import ./grid { Cell, Side, cell_count, columns, neighbor }
import ./maze { Corner, Maze, are_all_on, corner_count, ends, is_blind, is_in_room, is_open }

fn is_door(tiles: [Tile], region: Set<Int>, cell: Cell, side: Side) -> Bool {
  require tiles.size == cell_count

  next = neighbor(cell, side) else return false
  region.has(cell) and not region.has(next) and is_open(tiles, cell, side)
}

fn is_only_door(tiles: [Tile], region: Set<Int>, door: Cell, door_side: Side) -> Bool {
  require tiles.size == cell_count

  every cell in 0..cell_count {
    Side.all.all(side => {
      is_door(tiles, region, cell, side) == (cell == door and side == door_side)
    })
  }
}

fn is_corner_of(region: Set<Int>, corner: Corner) -> Bool {
  region.has(corner)
    or region.has(corner - 1)
    or region.has(corner - columns)
    or region.has(corner - columns - 1)
}

// Whether each of these sides is closed, and starts where the one before it ends.
fn is_unbroken(tiles: [Tile], wall: [(Cell, Side)]) -> Bool {
  require tiles.size == cell_count

  every i in 0..wall.size {
    not is_open(tiles, wall[i].0, wall[i].1)
      and (i == 0 or ends(wall[i - 1].0, wall[i - 1].1).1 == ends(wall[i].0, wall[i].1).0)
  }
}

fn passes(wall: [(Cell, Side)], corner: Corner) -> Bool {
  any i in 0..wall.size { ends(wall[i].0, wall[i].1).0 == corner }
}

// A region has no loop if a hand that's run along one wall passes all of its corners, apart from
// those in the middle of a room. The hand would miss a pillar that a loop went round.
fn has_no_loop(tiles: [Tile], region: Set<Int>, wall: [(Cell, Side)]) -> Bool {
  require tiles.size == cell_count

  is_unbroken(tiles, wall) and every corner in 0..corner_count {
    not is_corner_of(region, corner) or is_in_room(tiles, corner) or passes(wall, corner)
  }
}

// No air moves anywhere in a dead end.
pub proof fn dead_ends_get_no_draft(
  draft: Draft,
  region: Set<Int>,
  door: Cell,
  door_side: Side,
  wall: [(Cell, Side)],
) {
  require is_only_door(draft.maze.tiles, region, door, door_side)
  require has_no_loop(draft.maze.tiles, region, wall)
  claim every cell: Cell {
    every side: Side {
      if region.has(cell) { draft.flow(cell, side) == 0 }
    }
  }

  // Its wall is all one pillar, which makes its rooms blind, and so part of that pillar too. Each
  // of its passages then has the same pillar on both banks.
  maze = draft.maze
  pillar: Corner = if wall.size > 0 { maze.pillars[ends(wall[0].0, wall[0].1).0] } else { 0 }
  prove every i in 0..wall.size { maze.pillars[ends(wall[i].0, wall[i].1).0] == pillar } by {
    a_wall_is_one_pillar(maze, wall, i)
  }

  prove every corner: Corner {
    if is_corner_of(region, corner) and is_in_room(maze.tiles, corner) { is_inside(region, corner) }
  } by {
    no_room_is_split(maze.tiles, region, door, door_side, corner)
  }

  prove every corner: Corner {
    if passes(wall, corner) { maze.pillars[corner] == pillar }
  }

  corners = range_list(0, corner_count)
    .filter(corner => 0 <= corner < corner_count and is_corner_of(region, corner))
  prove every corner: Corner { corners.has(corner) == is_corner_of(region, corner) }
  prove is_blind(maze.tiles, maze.pillars, corners, pillar)
  prove are_all_on(maze.pillars, corners, pillar)
  prove every corner: Corner {
    if is_corner_of(region, corner) { maze.pillars[corner] == pillar }
  }
}

// No air goes through a region's only door, even if a loop turns behind it.
pub proof fn an_only_door_gets_no_draft(
  draft: Draft,
  region: Set<Int>,
  door: Cell,
  door_side: Side,
) {
  require is_only_door(draft.maze.tiles, region, door, door_side)
  claim draft.flow(door, door_side) == 0

  what_goes_in_comes_out(draft, region)
  all_goes_by_the_door(draft, region, door, door_side, cell_count)
}

// A mouth that's two tiles wide is two doors, so a draft may go in by one and out by the other.
// However many doors a region has, as much air leaves by them as enters.
pub proof fn what_goes_in_comes_out(draft: Draft, region: Set<Int>) {
  claim sent_out(draft, region, cell_count) == 0

  add_up(draft, region, cell_count)
  nothing_falls_outside(draft, region, cell_count - columns, cell_count)
}

proof fn a_wall_is_one_pillar(maze: Maze, wall: [(Cell, Side)], i: Int) {
  require is_unbroken(maze.tiles, wall) and 0 <= i < wall.size

  spec pillar = maze.pillars[ends(wall[0].0, wall[0].1).0]
  claim maze.banks(wall[i].0, wall[i].1) == (pillar, pillar)

  if i > 0 { a_wall_is_one_pillar(maze, wall, i - 1) }
}

spec fn is_inside(region: Set<Int>, corner: Corner) -> Bool {
  region.has(corner)
    and region.has(corner - 1)
    and region.has(corner - columns)
    and region.has(corner - columns - 1)
}

// A region that had only part of a square of hollow cells would have two doors there.
proof fn no_room_is_split(
  tiles: [Tile],
  region: Set<Int>,
  door: Cell,
  door_side: Side,
  corner: Corner,
) {
  require tiles.size == cell_count and is_only_door(tiles, region, door, door_side)
  require is_corner_of(region, corner) and is_in_room(tiles, corner)
  claim is_inside(region, corner)

  // These are the square's four cells.
  no_other_door(tiles, region, door, door_side, corner)
  no_other_door(tiles, region, door, door_side, corner - 1)
  no_other_door(tiles, region, door, door_side, corner - columns)
  no_other_door(tiles, region, door, door_side, corner - columns - 1)
}

proof fn no_other_door(tiles: [Tile], region: Set<Int>, door: Cell, door_side: Side, cell: Cell) {
  require tiles.size == cell_count and is_only_door(tiles, region, door, door_side)
  claim every side: Side {
    is_door(tiles, region, cell, side) == (cell == door and side == door_side)
  } by {
    cases side
  }
}

spec fn door_flow(draft: Draft, region: Set<Int>, cell: Cell, side: Side) -> Int {
  if is_door(draft.maze.tiles, region, cell, side) { draft.flow(cell, side) } else { 0 }
}

// The air that leaves by the doors of the cells before `end`, less the air that enters by them.
spec fn sent_out(draft: Draft, region: Set<Int>, end: Int) -> Int {
  cell = Cell.of(end - 1) else return 0
  sent_out(draft, region, end - 1) + Side.all.sum(side => door_flow(draft, region, cell, side))
}

proof fn all_goes_by_the_door(
  draft: Draft,
  region: Set<Int>,
  door: Cell,
  door_side: Side,
  end: Int,
) {
  require 0 <= end <= cell_count and is_only_door(draft.maze.tiles, region, door, door_side)
  claim sent_out(draft, region, end) == if door < end { draft.flow(door, door_side) } else { 0 }

  if end > 0 {
    all_goes_by_the_door(draft, region, door, door_side, end - 1)
    no_other_door(draft.maze.tiles, region, door, door_side, end - 1)
  }
}

// The flow from a cell of the region to a neighbor that's in the region too.
spec fn inner_flow(draft: Draft, region: Set<Int>, number: Int, side: Side) -> Int {
  cell = Cell.of(number) else return 0
  next = neighbor(cell, side) else return 0
  if region.has(cell) and region.has(next) { draft.flow(cell, side) } else { 0 }
}

// All the inner flow that goes down from the cells before `end`.
spec fn falling(draft: Draft, region: Set<Int>, end: Int) -> Int {
  if end <= 0 { return 0 }
  falling(draft, region, end - 1) + inner_flow(draft, region, end - 1, :down)
}

proof fn nothing_falls_outside(draft: Draft, region: Set<Int>, start: Int, end: Int) {
  require cell_count - columns <= start <= end
  claim falling(draft, region, end) == falling(draft, region, start)

  if end > start { nothing_falls_outside(draft, region, start, end - 1) }
}

// What a cell gets from the cells before it, it passes to those after it, or out through its doors.
proof fn one_cell(draft: Draft, region: Set<Int>, cell: Cell) {
  claim inner_flow(draft, region, cell - 1, :right)
      + inner_flow(draft, region, cell - columns, :down)
    == inner_flow(draft, region, cell, :right)
      + inner_flow(draft, region, cell, :down)
      + Side.all.sum(side => door_flow(draft, region, cell, side))
}

// The region's cells before `end` send out no air overall.
proof fn add_up(draft: Draft, region: Set<Int>, end: Int) {
  require 0 <= end <= cell_count
  claim inner_flow(draft, region, end - 1, :right)
      + falling(draft, region, end)
      - falling(draft, region, end - columns)
      + sent_out(draft, region, end)
    == 0

  if end > 0 {
    add_up(draft, region, end - 1)
    one_cell(draft, region, end - 1)
  }
}
