// The fungus that's planted in the garden chambers, and how many workers it feeds.
import ./earth { Tile }
import ./grid { Cell, cell_count }

pub const workers_per_garden = 4

// Fungus yields nothing in air as stale as the first of these, and all it can at the second.
pub const stale_air = 0.3
pub const good_air = 0.75

const seconds_to_grow = 10.0

// Each planted chamber has a health, from 0 to 1.
pub type Gardens { pub readonly crops: Map<Cell, F64> }
  claim every method except [plant] {
    every cell, _ in @crops { (old @crops).has(cell) }
  }

pub fn Gardens.new(take crops: Map<Cell, F64> = Map()) -> Gardens { Gardens { crops } }

pub fn Gardens.is_empty_chamber(self, tiles: [Tile], cell: Cell) -> Bool {
  tiles[cell] == :garden and not @crops.has(cell)
}

pub fn Gardens.freshest_empty(self, tiles: [Tile], freshness: [F64]) -> Cell? {
  require tiles.size == cell_count and freshness.size == cell_count
  claim (result is none) == every cell in 0..cell_count { not @is_empty_chamber(tiles, cell) }
  claim if result is some(best) {
    @is_empty_chamber(tiles, best) and @has_no_fresher(tiles, freshness, best, cell_count)
  }

  var best: Cell? = none
  for cell in 0..cell_count {
    if not @is_empty_chamber(tiles, cell) { continue }
    if best is some(leader) and not (freshness[cell] > freshness[leader]) { continue }
    best = cell
  }

  best
}

// No empty chamber before `end` has fresher air than `cell`.
spec fn Gardens.has_no_fresher(
  self,
  tiles: [Tile],
  freshness: [F64],
  cell: Cell,
  end: Int,
) -> Bool {
  every other in 0..end {
    if tiles[other] == :garden and not @crops.has(other) {
      not (freshness[other] > freshness[cell])
    }
  }
}

// Plants the freshest empty chamber. Each caller has to prove that `cell` is that one, which is all
// that the tiles and the air are needed for.
pub fn Gardens.plant(edit self, cell: Cell, tiles: [Tile], freshness: [F64]) {
  require tiles.size == cell_count and freshness.size == cell_count
  proved require @freshest_empty(tiles, freshness) == cell
  claim @crops.has(cell)

  // Nothing is ever planted outside a chamber, or while a fresher chamber stands empty.
  claim every planted, _ in @crops {
    (old @crops).has(planted)
      or (tiles[planted] == :garden
        and (old self).has_no_fresher(tiles, freshness, planted, cell_count))
  }

  // A crop that's growing is never dug up.
  claim every other, health in old @crops { identical(@crops.get(other), some(health)) }

  @crops[cell] = 0.0
}

// A crop goes with its chamber.
pub fn Gardens.clear_lost_crops(edit self, tiles: [Tile]) {
  @crops.retain((cell, _) => tiles[cell] == :garden)
}

pub fn Gardens.grow(edit self, seconds: F64, tiles: [Tile], freshness: [F64]) {
  claim every cell: Cell {
    @crops.has(cell) == ((old @crops).has(cell) and tiles.get(cell) == :garden)
  }

  @clear_lost_crops(tiles)
  for cell, edit health in @crops {
    limit = ((freshness[cell] - stale_air) / (good_air - stale_air)).clamp(0.0, 1.0)
    health += (limit - health) * min(seconds / seconds_to_grow, 1.0)
  }
}

pub fn workers_fed_by(health: F64) -> Int {
  (health * F64(workers_per_garden)).round().to_int_clamped(0, workers_per_garden)
}

pub fn Gardens.workers_fed(self) -> Int { @crops.values().sum(workers_fed_by) }
