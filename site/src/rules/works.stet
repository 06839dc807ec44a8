// The building site: the earth as it is, and what the player has asked for.
import ./blueprint { read_drawing }
import ./earth { Earth, Tile, cost }
import ./grid { Cell, heap_cell, is_underground, level_of, neighbor, neighbors, queen_cell }

pub data Works { earth: Earth, plans: Map<Cell, Tile> = Map() }

// What a cell will be when the work is done.
pub fn Works.target(self, cell: Cell) -> Tile { @plans.get(cell) else @earth.tiles[cell] }

// The queen has her cell and the heap has its place.
pub fn is_habitable(earth: Earth) -> Bool {
  earth.tiles[queen_cell] == :tunnel and earth.tiles[heap_cell] == :sky
}

// The earth is habitable, and no plan would change that, or asks for soil or for sky underground.
pub spec fn Works.is_sound(self) -> Bool {
  is_habitable(@earth)
    and not @plans.has(queen_cell)
    and not @plans.has(heap_cell)
    and every cell, tile in @plans {
      tile.is_made() or (tile == :sky and not is_underground(cell))
    }
}

// Whether all that has happened to the tiles and plans is that some plans were carried out, with
// nothing built in the sky above level `reach`.
pub spec fn Works.follows_plans_of(self, before: Works, reach: Int) -> Bool {
  every cell: Cell {
    (@earth.tiles[cell] == before.earth.tiles[cell] and @plans.get(cell) == before.plans.get(cell))
      or (before.plans.get(cell) == @earth.tiles[cell]
        and not @plans.has(cell)
        and (before.earth.tiles[cell] != :sky or level_of(cell) <= max(reach, 1)))
  }
}

// Asks for a tile at each of some cells. Asking for sky erases them.
pub fn Works.draw(edit self, cells: [Cell], tile: Tile) {
  claim identical(@earth, old @earth)
  claim if old @is_sound() { @is_sound() }

  // A stroke changes no plan but those under it, and never asks for another tile than its own.
  claim every cell: Cell {
    @plans.get(cell) == (old @plans).get(cell)
      or (cells.has(cell) and (@plans.get(cell) else tile) == tile)
  }

  if tile == :sky { return @erase(cells) }
  for cell in cells { @plan(cell, tile) }
}

pub fn Works.plan(edit self, cell: Cell, tile: Tile) {
  require tile.is_made()

  if cell == queen_cell or cell == heap_cell { return }
  current = @earth.tiles[cell]
  if tile == current or (tile == :wall and current == :soil) {
    _ = @plans.swap_remove(cell)
  } else {
    @plans[cell] = tile
  }
}

pub fn Works.plan_drawing(edit self, drawing: Str) {
  claim identical(@earth, old @earth)
  claim if old @is_sound() { @is_sound() }

  for (cell, tile) in read_drawing(drawing) { @plan(cell, tile) }
}

// Cancels the plans among some cells. Only if there are none does it have their tiles taken down,
// so that a stroke which strays from a plan doesn't wreck the mound beside it.
pub fn Works.erase(edit self, cells: [Cell]) {
  if cells.any(cell => @plans.has(cell)) {
    @plans.retain((cell, _) => not cells.has(cell))
    return
  }

  for cell in cells {
    if @earth.tiles[cell].is_made() and not is_underground(cell) { @plans[cell] = :sky }
  }
}

// Workers walk along the surface, through the tunnels, and over the face of the walls.
pub fn Works.is_walkable(self, cell: Cell) -> Bool {
  @earth.tiles[cell].is_made() or level_of(cell) == 1
}

// Whether workers who can build up to level `reach` can get at a cell, and have something to build
// on.
pub fn Works.is_workable(self, cell: Cell, reach: Int) -> Bool {
  if @is_walkable(cell) { return true }
  if is_underground(cell) { return neighbors(cell).any(next => @is_walkable(next)) }
  level_of(cell) <= reach and neighbors(cell).any(next => @earth.tiles[next].is_made())
}

// How many spare pellets a cell's plan will use up, counting any that are already there.
pub fn Works.price(self, cell: Cell) -> Int {
  cost(@target(cell), cell) - cost(@earth.tiles[cell], cell)
}

// How many more pellets a cell needs.
pub fn Works.shortfall(self, cell: Cell) -> Int {
  max(cost(@target(cell), cell) - @earth.piles[cell], 0)
}

// How many of a cell's pellets neither its tile nor its plan needs.
pub fn Works.spare(self, cell: Cell) -> Int {
  max(min(@earth.loose(cell), @earth.piles[cell] - cost(@target(cell), cell)), 0)
}

// Whether some part of the mound would be left in the air without this cell.
pub fn Works.holds_something_up(self, cell: Cell) -> Bool {
  neighbors(cell).any(next => @earth.tiles[next].is_made() and not @is_grounded(next, cell))
}

fn Works.is_grounded(self, start: Cell, without: Cell) -> Bool {
  var seen = Set.of([start, without]), pending: List<Cell> = [start]
  while pending.pop() is some(cell) {
    if level_of(cell) <= 1 { return true }
    for next in neighbors(cell) {
      if seen.has(next) or not @earth.tiles[next].is_made() { continue }
      seen.add(next)
      pending.push(next)
    }
  }

  false
}

// Rain stops the work above the ground.
pub fn is_rained_off(cell: Cell, is_raining: Bool) -> Bool {
  is_raining and not is_underground(cell)
}

// Whether a plan lacks nothing but a worker to finish it.
pub fn Works.is_ready(self, cell: Cell, reach: Int, is_raining: Bool) -> Bool {
  tile = @plans.get(cell) else return false
  if is_rained_off(cell, is_raining) { return false }
  if @shortfall(cell) > 0 or not @is_workable(cell, reach) { return false }
  tile != :sky or not @holds_something_up(cell)
}

// Carries out a cell's plan, if that's ready.
pub fn Works.finish(edit self, cell: Cell, reach: Int, is_raining: Bool) {
  claim if old @is_sound() { @is_sound() and @follows_plans_of(old self, reach) }
  claim @earth.carries_same_as(old @earth)
  claim if is_raining { @earth.has_same_mound_as(old @earth) }

  if not @is_ready(cell, reach, is_raining) { return }
  tile = @target(cell)
  @earth.dig(cell)
  if @earth.shape(cell, tile) { _ = @plans.swap_remove(cell) }
}

// Where something that's dropped at a cell comes to rest.
pub fn Works.landing(self, cell: Cell) -> Cell {
  if @is_walkable(cell) { return cell }
  @landing(neighbor(cell, :down) else panic("nothing falls past the surface"))
}

// Lets the pellets fall from a cell that has been taken down or abandoned.
pub fn Works.let_fall(edit self, cell: Cell, reach: Int) {
  claim @earth.carries_same_as(old @earth) and @earth.tiles == old @earth.tiles
  claim identical(@plans, old @plans)

  if not (@plans.has(cell) and @is_workable(cell, reach)) { @drop_pellets(cell) }
}

fn Works.drop_pellets(edit self, cell: Cell) {
  if @is_walkable(cell) { return }
  landing = @landing(cell)
  while @earth.pick_up(cell) is some(pellet) { @earth.put_down(pellet, landing) }
}

// Brings down some tiles, and leaves a plan for whatever each was going to be.
pub fn Works.knock_down(edit self, cells: [Cell]) {
  proved require @is_sound()
    and every cell in cells { @earth.tiles[cell].is_made() and not is_underground(cell) }
  claim @is_sound() and @earth.carries_same_as(old @earth)
  claim every cell: Cell {
    @earth.tiles[cell] == if cells.has(cell) { Tile.sky } else { (old @earth).tiles[cell] }
  }

  claim every cell: Cell { @target(cell) == (old self).target(cell) }

  for cell in cells {
    target = @target(cell)
    _ = @earth.shape(cell, :sky)
    if target == :sky { _ = @plans.swap_remove(cell) } else { @plans[cell] = target }
  }

  // The tiles all go first, so that none catches a pellet on its own way down.
  for cell in cells { @drop_pellets(cell) }
}
