// What's kept of a colony between visits.
//
// A colony is restored by digging and building it again, so a save that has been tampered with
// can't conjure up pellets.
import json { Json }
import ./air { Snapshot }
import ./colony { Colony, founders, most_workers }
import ./earth { Earth, Pellet, Tile }
import ./grid { Cell, cell_count, heap_cell }
import ./maze { Corner }
import ./works { is_habitable }

type Share = F64 where 0.0 <= it <= 1.0
type WorkerCount = Int where founders <= it <= most_workers

// Beyond this, a frame's worth of time would be lost in rounding, so a save's clock stops here.
const last_hour = 1.0e12

type Hours = F64 where 0.0 <= it <= last_hour

// Play stays far inside these, and they keep an edited save from overflowing a draft.
const most_warmth = 100.0
const fastest_swirl = 1.0e6

type Warmth = F64 where -most_warmth <= it <= most_warmth
type Swirl = F64 where -fastest_swirl <= it <= fastest_swirl

// What's under way, and would take time to build up again. None of it is rounded, since the least
// difference can decide the seventh goal.
type Momentum {
  warmth: List<(Cell, Warmth)>,
  swirls: List<(Corner, Swirl)>,
  seconds_of_plenty: F64,
}

pub Momentum is Json

fn Momentum.of(air: Snapshot, seconds_of_plenty: F64) -> Momentum {
  Momentum {
    warmth: air.warmth.map(((cell, degrees)) => (cell, Warmth(degrees))),
    // A loop that was edited to the limit can be driven past it for a moment.
    swirls: air.swirls.map(
      ((pillar, swirl)) => (pillar, Swirl(swirl.clamp(-fastest_swirl, fastest_swirl)))
    ),
    seconds_of_plenty,
  }
}

pub type Saved {
  tiles: List<(Cell, Tile)>,
  pellets: List<(Pellet, Cell)>,
  plans: List<(Cell, Tile)>,
  crops: List<(Cell, Share)>,
  freshness: List<(Cell, Share)>,
  workers: WorkerCount,
  hours: Hours,
  goals_met: Size,
  // Older saves don't have this.
  momentum: Momentum? = none,
}

pub Saved is Json

// A colony agrees with its save, and so does the colony that's restored from it. So the two have
// the same goals, time, number of workers, walls, tunnels and gardens. The rest is only tested.
spec fn Saved.agrees_with(self, colony: Colony) -> Bool {
  @goals_met == colony.goals_met
    and @hours == min(colony.weather.hours, last_hour)
    and @workers == colony.workers.size
    and lists_tiles_of(@tiles, colony.works.earth)
}

// If a cell is listed twice, the later entry counts.
spec fn lists_tiles_of(entries: [(Cell, Tile)], earth: Earth) -> Bool {
  every cell: Cell {
    match entries.last_where(entry => entry.0 == cell) {
      some(entry) => earth.tiles[cell] == entry.1
      none => not earth.tiles[cell].is_made()
    }
  }
}

pub fn Saved.of(colony: Colony) -> Saved {
  claim result.agrees_with(colony)

  earth = colony.works.earth
  air = colony.air.snapshot()
  var tiles = List<(Cell, Tile)>(), pellets = List<(Pellet, Cell)>()
  for cell in 0..cell_count {
    if earth.tiles[cell].is_made() { tiles.push((cell, earth.tiles[cell])) }
  }

  for pellet, place in earth.places {
    if place is :at(cell) { pellets.push((pellet, cell)) }
  }

  Saved {
    tiles,
    pellets,
    plans: colony.works.plans.map((cell, tile) => (cell, tile)),
    crops: colony.gardens.crops.map((cell, health) => (cell, Share(health))),
    freshness: air.freshness.map(((cell, share)) => (cell, Share(share))),
    workers: colony.workers.size,
    hours: min(colony.weather.hours, last_hour),
    goals_met: colony.goals_met,
    momentum: Momentum.of(air, colony.seconds_of_plenty),
  }
}

// Returns none if its pellets don't pay for its tiles, or it has no room for the queen or the heap.
pub fn Saved.restore(self) -> Colony? {
  claim if result is some(colony) { @agrees_with(colony) }

  crops = Map.of(@crops, ((cell, health)) => (cell, F64(health)))
  var colony = Colony(
    try @rebuild_earth(),
    worker_count: @workers,
    crops: crops,
    hours: @hours,
    goals_met: @goals_met,
  )
  for (cell, tile) in @plans {
    if tile == :soil { return none }
    colony.draw([cell], tile)
  }

  colony.restore_air(@air())
  if @momentum is some(momentum) { colony.resume(momentum.seconds_of_plenty) }
  colony
}

fn Saved.air(self) -> Snapshot {
  freshness = @freshness.map(((cell, share)) => (cell, F64(share)))
  momentum = @momentum else return Snapshot { freshness }
  Snapshot {
    freshness,
    warmth: momentum.warmth.map(((cell, degrees)) => (cell, F64(degrees))),
    swirls: momentum.swirls.map(((pillar, swirl)) => (pillar, F64(swirl))),
  }
}

fn Saved.rebuild_earth(self) -> Earth? {
  claim if result is some(rebuilt) { lists_tiles_of(@tiles, rebuilt) }

  cells = Map.of(@pellets, entry => entry)
  var earth = Earth(), loads = List<Pellet>()
  for (cell, _) in @tiles {
    earth.dig(cell)
    while earth.pick_up(cell) is some(pellet) { loads.push(pellet) }
  }

  // A pellet that was being carried goes to the heap.
  for pellet in loads {
    cell = cells.get(pellet) else heap_cell
    if earth.tiles[cell] == :soil { return none }
    earth.put_down(pellet, cell)
  }

  for at, (cell, tile) in @tiles {
    invariant every other: Cell {
      not earth.tiles[other].is_made() or @tiles.any(entry => entry.0 == other)
    }

    invariant every i in 0..at {
      earth.tiles[@tiles[i].0] == @tiles[i].1
        or any later in i + 1..at { @tiles[later].0 == @tiles[i].0 }
    }

    if not earth.shape(cell, tile) { return none }
  }

  if is_habitable(earth) { earth } else { none }
}
