import random { Rng }
import ./blueprint
import ./grid { neighbors, spot }
import ./mounds

// A patch of random tunnels and gardens, which may touch any edge of the grid.
fn random_tiles(edit rng: Rng) -> List<Tile> {
  (left, top) = ([0, 17, 34][rng.below(3)], [0, 10, 21][rng.below(3)])
  var tiles = List.filled(cell_count, Tile.wall)
  for row in top..top + 7 {
    for column in left..left + 7 {
      tiles[row * columns + column] = [Tile.wall, :tunnel, :garden][rng.below(3)]
    }
  }

  tiles
}

// The hollow cells that can be reached from `start` without going straight to `barred`.
fn reached(tiles: [Tile], start: Cell, barred: Cell) -> Set<Int> {
  var found = Set.of([Int(start)]), pending: List<Cell> = [start]
  while pending.pop() is some(cell) {
    for next in neighbors(cell) {
      if not tiles[next].is_hollow() or found.has(next) or (cell, next) == (start, barred) {
        continue
      }

      found.add(next)
      pending.push(next)
    }
  }

  found
}

// Euler's formula for a connected part. A square of four cells goes round nothing, so it's left
// out.
fn loops_in(part: Set<Int>) -> Int {
  passages = part.count(cell => part.has(cell + 1)) + part.count(cell => part.has(cell + columns))
  squares = part.count(cell => [1, columns, columns + 1].all(step => part.has(cell + step)))
  passages - part.size + 1 - squares
}

// The air is given random swirls, so it moves wherever the maze lets it.
test "in random tunnels, a flood fill agrees about where air can move" (seed: Int) {
  var rng = random.new(seed)
  tiles = random_tiles(edit rng)
  var swirls = List.filled_by(corner_count, corner => i32(corner))
  rng.shuffle(edit swirls)
  draft = Draft { maze: Maze(tiles), swirls }
  for cell in 0..cell_count {
    for side in Side.all {
      next = neighbor(cell, side) else continue
      if not tiles[cell].is_hollow() or not tiles[next].is_hollow() { continue }
      part = reached(tiles, cell, next)
      is_only_way = not part.has(next)
      if is_only_way { expect draft.flow(cell, side) == 0 }
      expect part.all(inside => draft.entering(Cell(inside)) == 0) == (loops_in(part) == 0)
    }
  }
}

// Follows the wall clockwise from one closed side, until it comes back there.
fn wall_from(tiles: [Tile], start: (Cell, Side)) -> List<(Cell, Side)> {
  var wall: List<(Cell, Side)> = [start], cell = start.0, side = start.1
  loop {
    side = Side.all[(Int(side) + 1) % 4]
    while is_open(tiles, cell, side) {
      cell = neighbor(cell, side) else panic("an open side has a neighbor")
      side = Side.all[(Int(side) + 3) % 4]
    }

    if (cell, side) == start { return wall }
    wall.push((cell, side))
  }
}

// Whether the proof covers all that's below the top row of a drawing, which it meets in the middle.
fn is_proved_dead_end(drawing: Str) -> Bool {
  tiles = blueprint.build(drawing).tiles
  cells = blueprint.read_drawing(drawing).map(((cell, _)) => Int(cell))
  region = Set.of(cells.filter(cell => cell > spot(20, 0)))
  is_only_door(tiles, region, spot(0, -1), :up)
    and has_no_loop(tiles, region, wall_from(tiles, (spot(0, 0), Side.up)))
}

test "the proof covers a shaft, a fork and a room, but not a wide mouth or a loop" {
  expect is_proved_dead_end("---\nooo\n.o.\n.o.")
  expect is_proved_dead_end("---\nooo\n.o.\nooo\no.g")
  expect is_proved_dead_end("---\nooo\n.o.\nooo\nogo\nooo")
  expect not is_proved_dead_end("---\nooo\n.oo\n.oo")
  expect not is_proved_dead_end("---\nooo\n.o.\nooo\no.o\nooo")
}

// The draft in each row of a blind shaft under the first loop, at 15:00 on day 2. The shaft is two
// tiles wide, below a top row that's `mouth` wide.
fn drafts_down_a_shaft(mouth: Int) -> List<Int> {
  var colony = mounds.founding()
  colony.plan_drawing(mounds.first_loop)
  colony.draw(List.filled_by(mouth, i => spot(1 + i, -3)), :tunnel)
  for level in -6..=-4 { colony.draw([spot(1, level), spot(2, level)], :tunnel) }
  colony.advance(63.0)
  expect colony.works.plans.is_empty() and colony.air.draft_at(spot(1, -2)) > 20
  [-3, -4, -5, -6].map(
    level => max(colony.air.draft_at(spot(1, level)), colony.air.draft_at(spot(2, level)))
  )
}

test "a draft dips into a wide mouth and fades, but passes a narrow one by" {
  expect drafts_down_a_shaft(2) == [13, 3, 1, 0]
  expect drafts_down_a_shaft(1) == [0, 0, 0, 0]
}
