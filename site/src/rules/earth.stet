// The ground, the mound, and every pellet in them.
//
// No pellet is ever made or destroyed. Each has a number, which says where it was first buried, and
// is in exactly one place.
import json { Json }
import ./grid { Cell, cell_count, first_underground, is_underground }

pub const pellets_per_hole = 4
pub const soil_cells = cell_count - first_underground
pub const pellet_count = soil_cells * pellets_per_hole

pub type Pellet = Int where 0 <= it < pellet_count
pub type Place = buried | carried | at(Cell)

// Soil is ground that has never been dug. A hole that's filled in again is a wall.
pub type Tile = sky | soil | wall | tunnel | garden

pub Tile is Json

pub fn Tile.is_hollow(self) -> Bool { self is :tunnel | :garden }
pub fn Tile.is_made(self) -> Bool { self is :wall | :tunnel | :garden }

// How many pellets a tile is made of. A hollow below the ground needs no lining.
pub fn cost(tile: Tile, cell: Cell) -> Size {
  // Nothing can be built for free, which the claims on Earth would otherwise allow.
  claim (result > 0) == (tile == :wall or (tile is :tunnel | :garden and cell < first_underground))

  match tile {
    :sky | :soil => 0
    :wall => 3
    :tunnel => if is_underground(cell) { 0 } else { 2 }
    :garden => if is_underground(cell) { 0 } else { 3 }
  }
}

pub fn origin(pellet: Pellet) -> Cell { first_underground + pellet / pellets_per_hole }

pub type Earth {
  pub readonly tiles: List<Tile>,
  pub readonly places: List<Place>,
  // How many pellets are at each cell, whether they're built in or lying loose.
  pub readonly piles: List<Int>,
}
  claim @tiles.size == cell_count and @piles.size == cell_count and @places.size == pellet_count
  claim every cell in 0..first_underground { @tiles[cell] != :soil }
  // A pellet is out of the ground exactly when there's a hole where it came from.
  claim every pellet in 0..pellet_count {
    (@places[pellet] == :buried) == (@tiles[origin(pellet)] == :soil)
  }
  // Every tile has all of its pellets, and shares none of them with another.
  claim every cell in 0..cell_count { @piles[cell] == @places.count(place => place == :at(cell)) }
  claim every cell in 0..cell_count { @piles[cell] >= cost(@tiles[cell], cell) }
  // All that came out of the holes is somewhere.
  claim @piles.sum() + @places.count(place => place == :carried)
    == pellets_per_hole * (soil_cells - @tiles.count(tile => tile == :soil))

pub fn Earth.new() -> Earth {
  Earth {
    tiles: List.filled(first_underground, Tile.sky) + List.filled(soil_cells, Tile.soil),
    places: List.filled(pellet_count, Place.buried),
    piles: List.filled(cell_count, 0),
  }
}

// How many pellets at a cell aren't part of its tile.
pub fn Earth.loose(self, cell: Cell) -> Int { @piles[cell] - cost(@tiles[cell], cell) }

// How many workers should be under a pellet.
pub spec fn Earth.bearers(self, pellet: Pellet) -> Int {
  if @places[pellet] == :carried { 1 } else { 0 }
}

pub spec fn Earth.carries_same_as(self, other: Earth) -> Bool {
  every pellet: Pellet { @bearers(pellet) == other.bearers(pellet) }
}

pub spec fn Earth.has_same_mound_as(self, other: Earth) -> Bool {
  every cell in 0..first_underground { @tiles[cell] == other.tiles[cell] }
}

// The pellets in some cells, and which cell each is in.
pub fn Earth.pellets_in(self, cells: [Cell]) -> Map<Pellet, Cell> {
  var found = Map<Pellet, Cell>()
  for pellet, place in @places {
    if place is :at(cell) and cells.has(cell) { found[pellet] = cell }
  }

  found
}

pub fn Earth.pellets_at(self, cell: Cell) -> List<Pellet> { @pellets_in([cell]).keys() }

// Turns soil into a tunnel, and leaves its pellets lying there.
pub fn Earth.dig(edit self, cell: Cell) {
  claim @carries_same_as(old self)
  claim @tiles
    == if old @tiles[cell] == :soil { (old @tiles).with_item_at(cell, :tunnel) } else { old @tiles }

  if @tiles[cell] != :soil { return }
  first = (cell - first_underground) * pellets_per_hole
  for pellet in first..first + pellets_per_hole { @places[pellet] = :at(cell) }
  @piles[cell] += pellets_per_hole
  @tiles[cell] = :tunnel
}

// Makes a tile from the pellets at its cell. Returns false if that can't be done.
pub fn Earth.shape(edit self, cell: Cell, tile: Tile) -> Bool {
  claim if result { @tiles[cell] == tile } else { identical(self, old self) }

  if @tiles[cell] == :soil or tile == :soil { return false }
  if tile == :sky and is_underground(cell) { return false }
  if @piles[cell] < cost(tile, cell) { return false }
  @tiles[cell] = tile
  true
}

pub fn Earth.pick_up(edit self, cell: Cell) -> Pellet? {
  claim (result is none) == (old @loose(cell) == 0)
  claim if result is some(pellet) {
    old @places[pellet] == :at(cell) and @places[pellet] == :carried
  }

  claim @tiles == old @tiles
  claim every other: Pellet { result == other or @places[other] == (old @places)[other] }

  if @loose(cell) == 0 { return none }
  pellet = @places.find_last_where(place => place == :at(cell)) else panic("a pile has pellets")
  @places[pellet] = :carried
  @piles[cell] -= 1
  pellet
}

pub fn Earth.put_down(edit self, pellet: Pellet, cell: Cell) {
  require @places[pellet] == :carried
  claim @places == (old @places).with_item_at(pellet, :at(cell)) and @tiles == old @tiles

  @places[pellet] = :at(cell)
  @piles[cell] += 1
}

// `dug` is counted from the holes in the ground, and the rest from where the pellets are now.
pub data Ledger { dug: Int, built: Int, carried: Int, spare: Int }

pub fn Ledger.unbuilt(self) -> Int { @carried + @spare }

pub fn Earth.ledger(self) -> Ledger {
  claim result.dug == result.built + result.carried + result.spare

  // The mound never holds more than came out of the ground.
  claim result.built <= result.dug

  var built = 0, spare = 0
  for cell in 0..cell_count {
    invariant spare >= 0 and built + spare == @piles[..cell].sum()

    built += cost(@tiles[cell], cell)
    spare += @loose(cell)
  }

  holes = soil_cells - @tiles.count(tile => tile == :soil)
  carried = @places.count(place => place == :carried)
  Ledger { dug: holes * pellets_per_hole, built, carried, spare }
}
