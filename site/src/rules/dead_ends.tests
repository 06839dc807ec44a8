import random { Rng }
import ./earth { Tile }
import ./grid { neighbors }
import ./maze { Maze, corner_count }

// A patch of random tunnels and gardens, which may touch any edge of the grid.
fn random_tiles(edit rng: Rng) -> List<Tile> {
  (left, top) = ([0, 17, 34][rng.below(3)], [0, 10, 21][rng.below(3)])
  var tiles = List.filled(cell_count, Tile.wall)
  for row in top..top + 7 {
    for column in left..left + 7 {
      tiles[row * columns + column] = [Tile.wall, :tunnel, :garden][rng.below(3)]
    }
  }

  tiles
}

// The hollow cells that can be reached from `start` without going straight to `barred`.
fn reached(tiles: [Tile], start: Cell, barred: Cell) -> Set<Int> {
  var found = Set.of([Int(start)]), pending: List<Cell> = [start]
  while pending.pop() is some(cell) {
    for next in neighbors(cell) {
      if not tiles[next].is_hollow() or found.has(next) or (cell, next) == (start, barred) {
        continue
      }

      found.add(next)
      pending.push(next)
    }
  }

  found
}

// Euler's formula for a connected part. A square of four cells goes round nothing, so it's left
// out.
fn loops_in(part: Set<Int>) -> Int {
  passages = part.count(cell => part.has(cell + 1)) + part.count(cell => part.has(cell + columns))
  squares = part.count(cell => [1, columns, columns + 1].all(step => part.has(cell + step)))
  passages - part.size + 1 - squares
}

// The air is given random swirls, so it moves wherever the maze lets it.
test "in random tunnels, a flood fill agrees about where air can move" (seed: Int) {
  var rng = random.new(seed)
  tiles = random_tiles(edit rng)
  var swirls = List.filled_by(corner_count, corner => i32(corner))
  rng.shuffle(edit swirls)
  draft = Draft { maze: Maze(tiles), swirls }
  for cell in 0..cell_count {
    for side in Side.all {
      next = neighbor(cell, side) else continue
      if not tiles[cell].is_hollow() or not tiles[next].is_hollow() { continue }
      part = reached(tiles, cell, next)
      is_only_way = not part.has(next)
      if is_only_way { expect draft.flow(cell, side) == 0 }
      expect part.all(inside => draft.entering(Cell(inside)) == 0) == (loops_in(part) == 0)
    }
  }
}
