import random
import ./blueprint { read_drawing }
import ./earth { Earth }
import ./grid { spot }

fn lost_from(side: Side, drawing: Str) -> List<(Int, Int, Weakness)> {
  var tiles = copy Earth().tiles
  for (cell, tile) in read_drawing(drawing) { tiles[cell] = tile }
  losses(tiles, side).map((cell, why) => (cell % 41 - 20, level_of(cell), why))
}

test "only the first tile in a row is struck, however far it is from the next" {
  expect lost_from(:left, "g.o...#\n-") == [(-3, 1, :unbraced)]
  expect lost_from(:right, "g.o...#\n-") == []
  expect lost_from(:right, "o{".".repeat(39)}o\n-") == [(20, 1, :unbraced)]
  expect lost_from(:left, "-\nogo") == []
}

test "a wall on any side braces a tile, but not soil or a wall at its corner" {
  expect lost_from(:left, each("#\no\n-", "o\n#\n-", ".o#\n-", "o\n-\n#")) == []
  expect lost_from(:left, ".o.\n-\n#.#") == [(0, 1, :unbraced)]
}

test "a wall braces a tile up to 5 m, and above that only shelters it" {
  tower = "{".o#\n".repeat(11)}-"
  expect lost_from(:left, tower) == [(0, 11, :too_high)]
  expect lost_from(:right, tower) == []
}

test "what a broken tile held up falls too, unless it has another way to the ground" {
  expect lost_from(:left, "#\no\no\n-")
    == [(0, 1, :unbraced), (0, 3, :unsupported), (0, 2, :unsupported)]
  expect lost_from(:left, "###\no.#\no.#\n-") == [(-1, 1, :unbraced)]
}

fn tile_at(tiles: [Tile], across: Int, level: Int) -> Tile {
  if across.abs() > 20 or level > 18 { :sky } else { tiles[spot(across, level)] }
}

fn beside(across: Int, level: Int) -> List<(Int, Int)> {
  [(across - 1, level), (across + 1, level), (across, level - 1), (across, level + 1)]
}

// A slow model, from the words of the rules.
fn model_losses(tiles: [Tile], from: Side) -> Map<Cell, Weakness> {
  var lost = Map<Cell, Weakness>(), left = List<(Int, Int)>()
  for level in 1..=18 {
    built = List.filled_by(41, i => i - 20).filter(across => tile_at(tiles, across, level) != :sky)
    for across in built {
      is_struck = across == if from == :left { built.min() } else { built.max() }
      is_low = F64(level) * 0.5 <= 5.0
      has_wall = beside(across, level).any(((x, y)) => tile_at(tiles, x, y) == :wall)
      if is_struck and tile_at(tiles, across, level) != :wall and not (is_low and has_wall) {
        lost[spot(across, level)] = if is_low { :unbraced } else { :too_high }
      } else {
        left.push((across, level))
      }
    }
  }

  var joined = Set<(Int, Int)>()
  loop {
    more = left.filter(((x, y)) => y == 1 or beside(x, y).any(next => joined.has(next)))
    if more.is_empty() { break }
    joined.extend(more)
    left.retain(place => not joined.has(place))
  }

  for (across, level) in left { lost[spot(across, level)] = :unsupported }
  lost
}

test "a storm takes what a slow model says, from any jumble of tiles" (seed: Int) {
  var tiles = copy Earth().tiles, rng = random.new(seed)
  (half_width, density) = ([1, 4, 20][rng.below(3)], 0.5 + 0.5 * rng.float())
  for level in -1..=18 {
    for across in -half_width..=half_width {
      if not rng.chance(density) { continue }
      tiles[spot(across, level)] = [Tile.wall, :tunnel, :tunnel, :garden][rng.below(4)]
    }
  }

  for from in [Side.left, :right] { expect losses(tiles, from) == model_losses(tiles, from) }
}
