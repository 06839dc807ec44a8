// Which tiles a storm takes. The warning and the storm itself both ask here.
import ./earth { Tile }
import ./grid { Cell, Side, cell_count, columns, first_underground, level_of, neighbor, sky_rows }

// Above 5 m, a wall beside a tile no longer saves it.
const highest_braced_level = 10

pub table Weakness | reason: Str {
  unbraced         | "no wall beside it"
  too_high         | "too high to go unsheltered"
  unsupported      | "held up by a tile that will fall"
}

// The tiles that would fall in a storm from one side, and why.
pub fn losses(tiles: [Tile], from: Side) -> Map<Cell, Weakness> {
  require tiles.size == cell_count and from is :left | :right

  var lost = breaks(tiles, from)
  is_standing = find_standing(tiles, lost)
  for cell in 0..first_underground {
    if tiles[cell].is_made() and not is_standing[cell] and not lost.has(cell) {
      lost[cell] = :unsupported
    }
  }

  lost
}

fn breaks(tiles: [Tile], from: Side) -> Map<Cell, Weakness> {
  var broken = Map<Cell, Weakness>()
  for row in 0..sky_rows {
    cell = first_built(tiles, row, from) else continue
    if weakness_of(tiles, cell) is some(weakness) { broken[cell] = weakness }
  }

  broken
}

fn first_built(tiles: [Tile], row: Int, from: Side) -> Cell? {
  for step in 0..columns {
    cell = row * columns + (if from == :left { step } else { columns - 1 - step })
    if tiles[cell].is_made() { return cell }
  }

  none
}

// Why a tile would break if it were struck.
fn weakness_of(tiles: [Tile], cell: Cell) -> Weakness? {
  if tiles[cell] == :wall { return none }
  if level_of(cell) > highest_braced_level { return :too_high }
  is_braced = Side.all.any(side => neighbor(cell, side) is some(next) and tiles[next] == :wall)
  if is_braced { none } else { :unbraced }
}

// Says of each cell above the ground whether it has a tile that's joined to the ground, without
// going through a broken one.
fn find_standing(tiles: [Tile], broken: Map<Cell, Weakness>) -> List<Bool> {
  var is_standing = List.filled(first_underground, false)
  var pending = List.filled_by(columns, column => Cell(first_underground - columns + column))
  while pending.pop() is some(cell) {
    if cell >= first_underground or is_standing[cell] { continue }
    if not tiles[cell].is_made() or broken.has(cell) { continue }
    is_standing[cell] = true
    for side in Side.all {
      if neighbor(cell, side) is some(next) { pending.push(next) }
    }
  }

  is_standing
}
