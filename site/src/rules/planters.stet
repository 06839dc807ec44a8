// Who plants which chamber, and when. Many planters walk at once, but they plant in turn, from the
// freshest chamber to the stalest.
import ./earth { Tile }
import ./gardens { Gardens }
import ./grid { Cell, cell_count }
import ./weather { seconds_per_day }
import ./worker { Worker }

pub spec fn share_no_chamber(workers: [Worker]) -> Bool {
  every i in 0..workers.size {
    every j in 0..workers.size {
      if i != j and workers[i].job is :plant(_) { workers[i].job != workers[j].job }
    }
  }
}

pub spec fn carry_no_pellet(workers: [Worker]) -> Bool {
  every worker in workers { worker.job is not :plant(_) or worker.load is none }
}

pub spec fn head_count(workers: [Worker]) -> Int {
  workers.count(worker => worker.job is :plant(_))
}

pub spec fn have_empty_chambers(workers: [Worker], gardens: Gardens, tiles: [Tile]) -> Bool {
  every worker in workers {
    if worker.job is :plant(cell) { gardens.is_empty_chamber(tiles, cell) }
  }
}

// Whether a cell's own planter is in it, with its walk and its work behind it.
pub spec fn is_attended(workers: [Worker], cell: Cell) -> Bool {
  any worker in workers {
    worker.job == :plant(cell)
      and worker.at == cell
      and worker.route.is_empty()
      and worker.seconds_left <= 0.0
  }
}

pub fn has_planter(workers: [Worker], cell: Cell) -> Bool {
  workers.any(worker => worker.job == :plant(cell))
}

// How many more planters may set out. Half of the colony is kept for the building.
fn vacancies(workers: [Worker]) -> Int {
  workers.size / 2 - workers.count(worker => worker.is_planter())
}

// The chambers that a planter may set out for now, with the freshest first.
pub fn chambers_to_offer(
  workers: [Worker],
  gardens: Gardens,
  tiles: [Tile],
  freshness: [F64],
) -> List<Cell> {
  claim result.size <= max(workers.size / 2 - head_count(workers), 0)
  claim every cell in result {
    gardens.is_empty_chamber(tiles, cell) and not has_planter(workers, cell)
  }

  room = vacancies(workers)
  if room <= 0 { return [] }
  var chambers = List<Cell>()
  for cell in 0..cell_count {
    if gardens.is_empty_chamber(tiles, cell) and not has_planter(workers, cell) {
      chambers.push(cell)
    }
  }

  chambers.sort_by(cell => -freshness[cell])
  chambers.truncate(room)
  chambers
}

// Plants one chamber after another, for as long as the freshest has its planter waiting in it.
pub fn plant_in_turn(workers: [Worker], edit gardens: Gardens, tiles: [Tile], freshness: [F64]) {
  proved require tiles.size == cell_count and freshness.size == cell_count

  // No crop is lost, and a new one is in a chamber that has its planter in it.
  claim every cell, _ in (old gardens).crops { gardens.crops.has(cell) }
  claim every cell, _ in gardens.crops {
    (old gardens).crops.has(cell) or (tiles[cell] == :garden and is_attended(workers, cell))
  }

  // No chamber that's left empty is fresher than one that was planted.
  claim every planted: Cell {
    every empty: Cell {
      if gardens.crops.has(planted)
          and not (old gardens).crops.has(planted)
          and gardens.is_empty_chamber(tiles, empty) {
        not (freshness[empty] > freshness[planted])
      }
    }
  }

  // Nobody is kept waiting once its turn has come.
  claim if gardens.freshest_empty(tiles, freshness) is some(next) { not is_attended(workers, next) }

  while gardens.freshest_empty(tiles, freshness) is some(cell) {
    if not workers.any(worker => worker.at == cell and worker.is_waiting()) { return }
    gardens.plant(cell, tiles, freshness)
  }
}

// Frees the planters whose chambers are planted or gone.
pub fn release(edit workers: [Worker], gardens: Gardens, tiles: [Tile]) {
  for edit worker in workers {
    if worker.job is :plant(cell) and not gardens.is_empty_chamber(tiles, cell) {
      worker.leave_job()
    }
  }
}

// If nobody may set out for the freshest chamber, one planter gives up, or they'd all wait for
// ever.
pub fn make_room(edit workers: [Worker], gardens: Gardens, tiles: [Tile], freshness: [F64]) {
  if vacancies(workers) > 0 { return }
  freshest = gardens.freshest_empty(tiles, freshness) else return
  if has_planter(workers, freshest) { return }
  if who_gives_up(workers, freshness) is some(i) { workers[i].leave_job() }
}

// The planter in the stalest air is furthest from its turn. But the air turns with the day, and
// planters that all chased it might always come too late. So the one that has waited longest stays
// for a whole day, to see if its turn comes round.
fn who_gives_up(workers: [Worker], freshness: [F64]) -> Int? {
  waiting = List.filled_by(workers.size, i => i).filter(i => workers[i].is_waiting())
  longest = try waiting.max_by(i => workers[i].seconds_waited())
  if workers[longest].seconds_waited() > seconds_per_day { return longest }
  waiting.filter(i => i != longest).min_by(i => freshness[workers[i].at])
}
