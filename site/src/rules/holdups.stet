// Why a plan isn't being worked on.
import ./colony { Colony }
import ./earth { cost }
import ./grid { Cell, flood, level_of, neighbors, sky_rows }
import ./works { Works, is_rained_off }

pub table Holdup | advice: Str {
  rain           | "Waiting for the rain to stop."
  no_pellets     | "Out of pellets. Dig more tunnels or gardens below the ground."
  too_high       | "The plan is above the workers' reach. Air more gardens to feed more of them."
  cut_off        | "The workers can't get to the plan. Join it to the nest or the surface."
  load_bearing   | "The crossed tile holds up more of the mound. Erase what's on it first."
}

// Whether a player who counts by the ledger would find too few pellets to finish a cell's plan.
spec fn ledger_falls_short(works: Works, cell: Cell) -> Bool {
  ledger = works.earth.ledger()
  ledger.spare + ledger.carried
    < cost(works.target(cell), cell) - cost(works.earth.tiles[cell], cell)
}

// What the player has to do about a plan. There's nothing, if it's only waiting for other plans.
pub fn holdup_at(colony: Colony, cell: Cell) -> Holdup? {
  claim if result == :no_pellets { ledger_falls_short(colony.works, cell) }
  claim (result == :rain) == (colony.weather.is_raining() and level_of(cell) >= 1)

  (works, pellets) = (colony.works, colony.works.earth.ledger().unbuilt())
  match try site_holdup(colony, cell, pellets) {
    :cut_off if plans_lead_to(works, cell, colony.reach()) => shortage(works, cell, pellets)
    :cut_off if plans_lead_to(works, cell, sky_rows) => :too_high
    :load_bearing if not holds_up_a_kept_tile(works, cell) => none
    reason => reason
  }
}

// Whether workers who can build up to level `reach` could get to a cell by following the plans.
fn plans_lead_to(works: Works, cell: Cell, reach: Int) -> Bool {
  way = flood(cell, (_, _, next) => {
    works.plans.get(next)?.is_made() == true and level_of(next) <= reach
  })

  way.any(site => works.is_workable(site, reach))
}

fn holds_up_a_kept_tile(works: Works, cell: Cell) -> Bool {
  tiles = works.earth.tiles
  neighbors(cell).filter(start => tiles[start].is_made()).any(start => {
    piece = flood(start, (_, _, next) => next != cell and tiles[next].is_made())
    piece.all(part => level_of(part) > 1) and piece.any(part => works.target(part) != :sky)
  })
}

// Why a plan can't be worked on at this moment.
fn site_holdup(colony: Colony, cell: Cell, pellets: Int) -> Holdup? {
  if is_rained_off(cell, colony.weather.is_raining()) { return :rain }
  (works, reach) = (colony.works, colony.reach())
  if not works.is_workable(cell, reach) {
    return if level_of(cell) > reach { :too_high } else { :cut_off }
  }

  if works.target(cell) == :sky and works.holds_something_up(cell) { return :load_bearing }
  shortage(works, cell, pellets)
}

fn shortage(works: Works, cell: Cell, pellets: Int) -> Holdup? {
  if works.price(cell) > pellets { :no_pellets } else { none }
}

// If every plan is held up, gives the reason that comes first in the table.
pub fn standstill(colony: Colony) -> Holdup? {
  // Work is never said to have stopped while there are pellets for a site that's open, unless
  // it's put down to the rain, and that site is out in it.
  claim if result == :rain { colony.weather.is_raining() }
  claim result is none or every cell, _ in colony.works.plans {
    if colony.works.is_workable(cell, colony.reach()) and colony.works.shortfall(cell) > 0 {
      ledger_falls_short(colony.works, cell) or (result == :rain and level_of(cell) >= 1)
    }
  }

  pellets = colony.works.earth.ledger().unbuilt()
  var reasons = List<Holdup>()
  for cell, _ in colony.works.plans {
    invariant every site, _ in colony.works.plans {
      _rest.has(site)
        or (site_holdup(colony, site, pellets) is some(reason) and reasons.has(reason))
    }

    reasons.push(try site_holdup(colony, cell, pellets))
  }

  reasons.min_by(reason => Int(reason))
}
