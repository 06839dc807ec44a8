// The air in the tunnels: how warm it is, how fresh it is, and where it's going.
import ./convection { Convection }
import ./earth { Tile }
import ./grid { Cell, Side, cell_count, level_of, neighbor }
import ./maze { Corner, Maze, is_open }
import ./weather { Exposure, Weather, exposure_of, seconds_per_beat }

// A flow of this many puffs moves the air along by one cell each second.
pub const puffs_per_cell = 12.0

// Each of these is the share of a cell's air that's exchanged in a second.
const venting_per_face = 0.22
const seepage = 0.004
const mixing = 0.02
const warming = 1.5
const heat_spreading = 0.8

const freshness_of_soil = 0.15

// This is an hour of the colony's clock, which is long enough for a draft to get going.
const head_start_beats = 20

// A hollow cell, and the cells that it opens into.
pub data Pocket { cell: Cell, exposure: Exposure, exits: List<(Side, Cell)> }

pub type Air {
  pub readonly convection: Convection,
  pub readonly pockets: List<Pocket>,
  pub readonly warmth: List<F64>,
  // This goes from 0, for air that's used up, to 1 for the air outside.
  pub readonly freshness: List<F64>,
}
  claim @warmth.size == cell_count and @freshness.size == cell_count
  // There's a pocket for each hollow cell of the maze, and for no other.
  claim every cell: Cell {
    @convection.draft.maze.tiles[cell].is_hollow() == @pockets.any(pocket => pocket.cell == cell)
  }

pub fn Air.new(tiles: [Tile]) -> Air {
  claim result.convection.draft.maze.tiles == tiles

  Air {
    convection: Convection(Maze(tiles)),
    pockets: find_pockets(tiles),
    warmth: List.filled(cell_count, 0.0),
    freshness: List.filled(cell_count, freshness_of_soil),
  }
}

fn find_pockets(tiles: [Tile]) -> List<Pocket> {
  require tiles.size == cell_count
  claim every cell: Cell {
    tiles[cell].is_hollow() == result.any(pocket => pocket.cell == cell)
  }

  var pockets = List<Pocket>()
  for cell in 0..cell_count {
    if not tiles[cell].is_hollow() { continue }
    open_sides = Side.all.filter(side => is_open(tiles, cell, side))
    exits = open_sides.filter_map(side => neighbor(cell, side).map(next => (side, next)))
    pockets.push(Pocket { cell, exposure: exposure_of(tiles, cell), exits })
  }

  pockets
}

pub fn Air.flow(self, cell: Cell, side: Side) -> Int { @convection.draft.flow(cell, side) }
pub fn Air.draft_at(self, cell: Cell) -> Int { @convection.draft.entering(cell) }

// The highest level that has a draft.
pub fn Air.breathing_height(self) -> Int {
  highest = @pockets.first_where(pocket => @draft_at(pocket.cell) > 0) else return 0
  max(level_of(highest.cell), 0)
}

pub fn Air.percent_fresh(self, cell: Cell) -> Int {
  (@freshness[cell] * 100.0).round().to_int_clamped(0, 100)
}

// Catches up with any tiles that have been dug or built.
pub fn Air.fit_to(edit self, tiles: [Tile]) {
  claim @convection.draft.maze.tiles == tiles

  if @convection.draft.maze.tiles == tiles { return }
  @convection = @convection.moved_to(Maze(tiles))
  @pockets = find_pockets(tiles)

  // Otherwise there'd be no draft until the next beat.
  @convection.settle(@warmth)
}

// Uses up a share of the fresh air in one cell.
pub fn Air.use_up(edit self, cell: Cell, share: F64) { @freshness[cell] /= 1.0 + share }

// Moves on the warmth and the draft, from one time of day to another.
pub fn Air.warm_between(edit self, from: Weather, to: Weather) {
  claim @convection.draft.maze.tiles == old @convection.draft.maze.tiles

  for beat in from.beats_until(to) { @warm_one_beat(beat) }
}

fn Air.warm_one_beat(edit self, weather: Weather) {
  claim @convection.draft.maze.tiles == old @convection.draft.maze.tiles

  warmth = @pockets.map(pocket => @next_warmth(pocket, seconds_per_beat, weather))
  for i, pocket in @pockets { @warmth[pocket.cell] = warmth[i] }
  @convection.settle(@warmth)
}

// Moves on the freshness, which follows the draft as it now is.
pub fn Air.freshen(edit self, seconds: F64) {
  claim @convection.draft.maze.tiles == old @convection.draft.maze.tiles

  freshness = @pockets.map(pocket => @next_freshness(pocket, seconds))
  for i, pocket in @pockets { @freshness[pocket.cell] = freshness[i] }
}

fn Air.next_warmth(self, pocket: Pocket, seconds: F64, weather: Weather) -> F64 {
  var blend = Blend { total: @warmth[pocket.cell] }
  blend.add(weather.warmth_for(pocket.exposure), warming * seconds)
  for (_, next) in pocket.exits { blend.add(@warmth[next], heat_spreading * seconds) }
  blend.mean()
}

fn Air.next_freshness(self, pocket: Pocket, seconds: F64) -> F64 {
  var blend = Blend { total: @freshness[pocket.cell] }
  blend.add(1.0, (seepage + venting_per_face * F64(pocket.exposure.faces)) * seconds)
  for (side, next) in pocket.exits {
    inflow = F64(max(-@flow(pocket.cell, side), 0)) / puffs_per_cell
    blend.add(@freshness[next], (mixing + inflow) * seconds)
  }

  blend.mean()
}

// What a save keeps of the air. An older save has only the freshness.
pub data Snapshot {
  freshness: List<(Cell, F64)>,
  warmth: List<(Cell, F64)> = [],
  swirls: List<(Corner, F64)> = [],
}

pub fn Air.snapshot(self) -> Snapshot {
  Snapshot {
    freshness: @pockets.map(pocket => (pocket.cell, @freshness[pocket.cell])),
    warmth: @pockets.map(pocket => (pocket.cell, @warmth[pocket.cell])),
    swirls: @convection.loop_swirls(),
  }
}

// Puts back a save's air. Whatever it leaves out would start cold and still, so that's given a head
// start if a storm is about to judge the draft.
pub fn Air.restore(edit self, snapshot: Snapshot, weather: Weather) {
  claim @convection.draft.maze.tiles == old @convection.draft.maze.tiles

  later = weather.after(F64(head_start_beats) * seconds_per_beat)
  if later.next_storm() != weather.next_storm() and not @is_covered_by(snapshot) {
    for _ in 0..head_start_beats {
      @warm_one_beat(weather)
      @freshen(seconds_per_beat)
    }
  }

  for (cell, share) in snapshot.freshness { @freshness[cell] = share }
  for (cell, degrees) in snapshot.warmth { @warmth[cell] = degrees }
  @convection.set_swirls(snapshot.swirls)
}

// A save that was edited by hand may lack just some of its tunnels or loops.
fn Air.is_covered_by(self, snapshot: Snapshot) -> Bool {
  whole = @snapshot()
  covers(snapshot.warmth, whole.warmth)
    and covers(snapshot.freshness, whole.freshness)
    and covers(snapshot.swirls, whole.swirls)
}

fn covers<Place: Key + Copy>(given: [(Place, F64)], needed: [(Place, F64)]) -> Bool {
  places = Set.of(given.map(entry => entry.0))
  needed.all(entry => places.has(entry.0))
}

// A weighted mean. It can't overshoot, however strong the draft or long the step.
type Blend { total: F64, weight: F64 = 1.0 }

fn Blend.add(edit self, value: F64, weight: F64) {
  @total += value * weight
  @weight += weight
}

fn Blend.mean(self) -> F64 { @total / @weight }
