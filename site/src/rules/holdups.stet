// Why a plan isn't being worked on.
import ./colony { Colony }
import ./grid { Cell, cell_count, level_of }

pub table Holdup | advice: Str {
  no_pellets     | "Out of pellets. Dig more tunnels or gardens below the ground."
  too_high       | "The plan is above the workers' reach. Air more gardens to feed more of them."
  cut_off        | "The workers can't get to the plan. Join it to the nest or the surface."
  load_bearing   | "The crossed tile holds up more of the mound. Erase what's on it first."
}

pub fn holdup_at(colony: Colony, cell: Cell) -> Holdup? {
  site_holdup(colony, cell, has_pellets(colony))
}

fn site_holdup(colony: Colony, cell: Cell, is_supplied: Bool) -> Holdup? {
  (works, reach) = (colony.works, colony.reach())
  if not works.is_workable(cell, reach) {
    return if level_of(cell) > reach { :too_high } else { :cut_off }
  }

  if works.target(cell) == :sky and works.holds_something_up(cell) { return :load_bearing }
  if works.shortfall(cell) > 0 and not is_supplied { :no_pellets } else { none }
}

fn has_pellets(colony: Colony) -> Bool {
  for cell in 0..cell_count {
    if colony.works.earth.piles[cell] > 0 and colony.works.spare(cell) > 0 { return true }
  }

  colony.workers.any(worker => worker.load is not none)
}

// If every plan is held up, gives the reason that comes first in the table.
pub fn standstill(colony: Colony) -> Holdup? {
  is_supplied = has_pellets(colony)
  var reasons = List<Holdup>()
  for cell, _ in colony.works.plans { reasons.push(try site_holdup(colony, cell, is_supplied)) }
  reasons.min_by(reason => Int(reason))
}
