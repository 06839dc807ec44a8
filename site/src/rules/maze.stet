// The shape of the tunnels, as the air sees it.
//
// Air can only go round something. So this finds the pillars: the separate pieces that the tunnels
// cut the rest of the picture into. Each loop of tunnels has one inside it.
import ./earth { Tile }
import ./grid { Cell, Side, cell_count, columns, neighbor }

// A corner has the number of the cell whose top left corner it is. The left and right edges of the
// grid share their corners, which does no harm, since no air crosses either.
pub const corner_count = cell_count + columns + 1

pub type Corner = Int where 0 <= it < corner_count

// The two ends of a cell's side, going clockwise round the cell.
pub fn ends(cell: Cell, side: Side) -> (Corner, Corner) {
  match side {
    :up => (cell, cell + 1)
    :right => (cell + 1, cell + columns + 1)
    :down => (cell + columns + 1, cell + columns)
    :left => (cell + columns, cell)
  }
}

// Whether air can pass through one side of a cell.
pub fn is_open(tiles: [Tile], cell: Cell, side: Side) -> Bool {
  require tiles.size == cell_count
  claim result
    == (tiles[cell] is :tunnel | :garden
      and neighbor(cell, side) is some(next)
      and tiles[next] is :tunnel | :garden)

  other = neighbor(cell, side) else return false
  tiles[cell].is_hollow() and tiles[other].is_hollow()
}

fn is_open_from(tiles: [Tile], corner: Int, side: Side) -> Bool {
  require tiles.size == cell_count
  claim never panics

  cell = Cell.of(corner) else return false
  is_open(tiles, cell, side)
}

// A corner is part of the same pillar as the corners to its left and above it, unless a passage
// runs between them.
spec fn is_joined(tiles: [Tile], pillars: [Corner], corner: Corner) -> Bool {
  require tiles.size == cell_count and corner < pillars.size

  (corner < 1 or is_open_from(tiles, corner - 1, :up) or pillars[corner - 1] == pillars[corner])
    and (corner < columns
      or is_open_from(tiles, corner - columns, :left)
      or pillars[corner - columns] == pillars[corner])
}

// Says which pillar each corner is part of. A pillar is named after one of its corners.
fn find_pillars(tiles: [Tile]) -> List<Corner> {
  require tiles.size == cell_count
  claim result.size == corner_count
  claim every corner in 0..corner_count { is_joined(tiles, result, corner) }

  var pillars = List<Corner>()
  for corner in 0..corner_count {
    invariant every done in 0..corner { is_joined(tiles, pillars, done) }

    joins_left = corner >= 1 and not is_open_from(tiles, corner - 1, :up)
    joins_above = corner >= columns and not is_open_from(tiles, corner - columns, :left)
    if joins_left and joins_above {
      merge(edit pillars, pillars[corner - 1], pillars[corner - columns])
    }

    pillar = if joins_above {
      pillars[corner - columns]
    } else if joins_left {
      pillars[corner - 1]
    } else {
      corner
    }

    pillars.push(pillar)
  }

  pillars
}

fn merge(edit pillars: List<Corner>, lost: Corner, kept: Corner) {
  claim pillars.size == old pillars.size
  claim every i, pillar in old pillars {
    pillars[i] == if pillar == lost { kept } else { pillar }
  }

  if lost == kept { return }
  for edit pillar in pillars {
    if pillar == lost { pillar = kept }
  }
}

// Whether a corner is in the middle of four hollow cells, and so touches no wall.
pub fn is_in_room(tiles: [Tile], corner: Corner) -> Bool {
  require tiles.size == cell_count

  is_open_from(tiles, corner, :up)
    and is_open_from(tiles, corner, :left)
    and is_open_from(tiles, corner - 1, :up)
}

// Whether some corners take in the whole of each room that they touch, and the rest of them are all
// on one pillar.
pub spec fn is_blind(tiles: [Tile], pillars: [Corner], corners: [Int], pillar: Corner) -> Bool {
  require tiles.size == cell_count and pillars.size == corner_count

  every corner: Corner {
    if corners.has(corner) {
      if is_in_room(tiles, corner) {
        corners.has(corner - columns)
          and corners.has(corner - 1)
          and corners.has(corner + 1)
          and corners.has(corner + columns)
      } else {
        pillars[corner] == pillar
      }
    }
  }
}

pub spec fn are_all_on(pillars: [Corner], corners: [Int], pillar: Corner) -> Bool {
  every corner, its_pillar in pillars {
    if corners.has(corner) { its_pillar == pillar }
  }
}

// Each corner in a room is a tiny pillar, which lets a draft spread out as it crosses. But a room
// whose walls are all one pillar leads nowhere, so this makes its corners part of that pillar.
fn still_blind_rooms(tiles: [Tile], edit pillars: List<Corner>) {
  require tiles.size == cell_count and pillars.size == corner_count
  claim pillars.size == corner_count
  claim every corner: Corner {
    is_in_room(tiles, corner) or pillars[corner] == (old pillars)[corner]
  }

  claim every corners: List<Int> {
    every pillar: Corner {
      if is_blind(tiles, old pillars, corners, pillar) { are_all_on(pillars, corners, pillar) }
    }
  }

  // Take every room to be blind at first.
  var pending = List<Corner>()
  for corner in 0..corner_count {
    if not is_in_room(tiles, corner) { continue }
    pillars[corner] = pillars[corner - 1]
    pending.push(corner)
  }

  // Where two pillars then meet, that was wrong, and undoing it spreads through the room.
  while pending.pop() is some(corner) {
    if not is_in_room(tiles, corner) or pillars[corner] == corner { continue }
    around: [Corner; 4] = [corner - columns, corner - 1, corner + 1, corner + columns]
    if around.all(next => pillars[next] == pillars[corner]) { continue }
    pillars[corner] = corner
    pending.extend(around)
  }
}

pub type Maze { pub readonly tiles: List<Tile>, pub readonly pillars: List<Corner> }
  claim @tiles.size == cell_count and @pillars.size == corner_count
  claim every corner in 0..corner_count { is_joined(@tiles, @pillars, corner) }
  claim every corners: List<Int> {
    every pillar: Corner {
      if is_blind(@tiles, @pillars, corners, pillar) { are_all_on(@pillars, corners, pillar) }
    }
  }

pub fn Maze.new(tiles: [Tile]) -> Maze {
  require tiles.size == cell_count
  claim result.tiles == tiles

  var pillars = find_pillars(tiles)
  still_blind_rooms(tiles, edit pillars)
  Maze { tiles, pillars }
}

// The pillars on the left and the right of someone who leaves a cell by this side.
pub fn Maze.banks(self, cell: Cell, side: Side) -> (Corner, Corner) {
  claim if not is_open(@tiles, cell, side) { result.0 == result.1 }

  (left, right) = ends(cell, side)
  (@pillars[left], @pillars[right])
}
