// Which tiles a storm takes. The warning and the storm itself both ask here.
import ./earth { Tile }
import ./grid {
  Cell, Side, cell_count, columns, first_underground, level_of, neighbor, row_of, sky_rows,
}

// Above 5 m, a wall beside a tile no longer saves it.
const highest_braced_level = 10

pub table Weakness | reason: Str {
  unbraced         | "no wall beside it"
  too_high         | "too high to go unsheltered"
  unsupported      | "held up by a tile that will fall"
}

// Whether a cell has the first built tile in its row, coming from one side.
spec fn is_struck(tiles: [Tile], cell: Cell, from: Side) -> Bool {
  require tiles.size == cell_count

  tiles[cell].is_made() and every other: Cell {
    if row_of(other) == row_of(cell) and tiles[other].is_made() {
      if from == :left { cell <= other } else { cell >= other }
    }
  }
}

spec fn would_break(tiles: [Tile], cell: Cell, from: Side) -> Bool {
  require tiles.size == cell_count

  has_wall = any side: Side { neighbor(cell, side) is some(next) and tiles[next] == :wall }
  level_of(cell) >= 1
    and is_struck(tiles, cell, from)
    and tiles[cell] is :tunnel | :garden
    and not (level_of(cell) <= 10 and has_wall)
}

// Whether some cells are all tiles that are left clear of the ground, and touch no other that's
// left.
spec fn is_floating(tiles: [Tile], lost: Map<Cell, Weakness>, piece: Set<Cell>) -> Bool {
  require tiles.size == cell_count

  every cell in piece {
    level_of(cell) > 1 and tiles[cell].is_made() and not lost.has(cell) and every side: Side {
      if neighbor(cell, side) is some(next) and tiles[next].is_made() {
        piece.has(next) or lost.has(next)
      }
    }
  }
}

// The tiles that would fall in a storm from one side, and why.
pub fn losses(tiles: [Tile], from: Side) -> Map<Cell, Weakness> {
  require tiles.size == cell_count and from is :left | :right
  claim every cell: Cell {
    match result.get(cell) {
      none => not would_break(tiles, cell, from)
      some(:unbraced) => would_break(tiles, cell, from) and level_of(cell) <= 10
      some(:too_high) => would_break(tiles, cell, from) and level_of(cell) > 10
      some(:unsupported) => not would_break(tiles, cell, from)
        and level_of(cell) > 1
        and every side: Side {
          if neighbor(cell, side) is some(next) and tiles[next].is_made() { result.has(next) }
        }
    }
  }

  // A storm takes nothing from below the ground, and leaves nothing floating.
  claim every cell, _ in result { tiles[cell].is_made() and level_of(cell) >= 1 }
  claim every piece: Set<Cell> {
    if is_floating(tiles, result, piece) {
      every cell: Cell { not piece.has(cell) }
    }
  }

  var lost = breaks(tiles, from)
  is_standing = find_standing(tiles, lost)
  spec broken = lost
  for cell in 0..first_underground {
    invariant every other: Cell {
      if other < cell
          and tiles[other].is_made()
          and not is_standing[other]
          and not broken.has(other) {
        lost.get(other) == :unsupported
      } else {
        lost.get(other) == broken.get(other)
      }
    }

    if tiles[cell].is_made() and not is_standing[cell] and not lost.has(cell) {
      lost[cell] = :unsupported
    }
  }

  lost
}

fn breaks(tiles: [Tile], from: Side) -> Map<Cell, Weakness> {
  require tiles.size == cell_count
  claim every cell: Cell { result.has(cell) == would_break(tiles, cell, from) }
  claim every cell, why in result {
    why == if level_of(cell) > 10 { Weakness.too_high } else { :unbraced }
  }

  var broken = Map<Cell, Weakness>()
  for row in 0..sky_rows {
    invariant every other: Cell {
      broken.has(other) == (row_of(other) < row and would_break(tiles, other, from))
    }

    cell = first_built(tiles, row, from) else continue
    if weakness_of(tiles, cell) is some(weakness) { broken[cell] = weakness }
  }

  broken
}

fn first_built(tiles: [Tile], row: Int, from: Side) -> Cell? {
  require tiles.size == cell_count and 0 <= row < sky_rows
  claim every cell: Cell {
    (result == cell) == (row_of(cell) == row and is_struck(tiles, cell, from))
  }

  for step in 0..columns {
    cell = row * columns + (if from == :left { step } else { columns - 1 - step })
    if tiles[cell].is_made() { return cell }
  }

  none
}

// Why a tile would break if it were struck.
fn weakness_of(tiles: [Tile], cell: Cell) -> Weakness? {
  if tiles[cell] == :wall { return none }
  if level_of(cell) > highest_braced_level { return :too_high }
  is_braced = Side.all.any(side => neighbor(cell, side) is some(next) and tiles[next] == :wall)
  if is_braced { none } else { :unbraced }
}

spec fn has_footing(is_standing: [Bool], cell: Cell) -> Bool {
  level_of(cell) == 1 or any side: Side {
    neighbor(cell, side) is some(next) and is_standing.get(next) == true
  }
}

// If any of a piece stands, then some of it is on the ground or touches another standing tile.
spec fn has_no_island(is_standing: [Bool], piece: Set<Cell>) -> Bool {
  (every cell in piece { is_standing.get(cell) != true }) or any cell in piece {
    level_of(cell) == 1 or any side: Side {
      neighbor(cell, side) is some(next) and is_standing.get(next) == true and not piece.has(next)
    }
  }
}

// Says of each cell above the ground whether it has a tile that's joined to the ground, without
// going through a broken one.
fn find_standing(tiles: [Tile], broken: Map<Cell, Weakness>) -> List<Bool> {
  require tiles.size == cell_count
  claim result.size == first_underground
  claim every cell in 0..first_underground {
    result[cell] == (tiles[cell].is_made() and not broken.has(cell) and has_footing(result, cell))
  }

  claim every piece: Set<Cell> { has_no_island(result, piece) }

  var is_standing = List.filled(first_underground, false)
  var pending = List.filled_by(columns, column => Cell(first_underground - columns + column))
  while pending.pop() is some(cell) {
    invariant every other in 0..first_underground {
      if is_standing[other] {
        tiles[other].is_made() and not broken.has(other) and has_footing(is_standing, other)
      } else if tiles[other].is_made() and not broken.has(other) {
        pending.has(other) == has_footing(is_standing, other)
      }
    }

    invariant every piece: Set<Cell> { has_no_island(is_standing, piece) }

    if cell >= first_underground or is_standing[cell] { continue }
    if not tiles[cell].is_made() or broken.has(cell) { continue }
    spec stood = is_standing
    is_standing[cell] = true
    push_neighbors(edit pending, cell)
    prove every other: Cell {
      has_footing(is_standing, other) == (has_footing(stood, other) or is_beside(other, cell))
    }
  }

  is_standing
}

spec fn is_beside(cell: Cell, other: Cell) -> Bool {
  any side: Side { neighbor(cell, side) == other }
}

fn push_neighbors(edit cells: List<Cell>, cell: Cell) {
  claim every other: Cell {
    cells.has(other) == ((old cells).has(other) or is_beside(other, cell))
  }

  for side in Side.all {
    if neighbor(cell, side) is some(next) { cells.push(next) }
  }
}
