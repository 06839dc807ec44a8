// A list of the work that's waiting, from which free workers take their jobs.
import ./grid { Cell, cell_count, flood, heap_cell, level_of }
import ./works { Works, is_rained_off }

pub type Job = rest | finish(Cell) | fetch(Cell) | deliver(Cell) | plant(Cell)

pub data Chores {
  // These are the chambers that a planter may set out for, with the freshest first.
  to_plant: List<Cell>,
  to_finish: Set<Cell> = Set(),
  // These are the sites that can take a pellet now.
  to_supply: Set<Cell> = Set(),
  // How many spare pellets lie at each cell, with nobody on the way to them.
  spare: Map<Cell, Int> = Map(),
  // How many more pellets should be fetched. It counts sites that aren't open yet, so that a line
  // of carriers is already on its way when they are.
  demand: Int = 0,
}

pub fn survey(works: Works, reach: Int, is_raining: Bool, take to_plant: List<Cell>) -> Chores {
  var chores = Chores { to_plant }
  for cell, _ in works.plans {
    is_workable = works.is_workable(cell, reach)
    if is_workable or level_of(cell) <= reach { chores.demand += works.shortfall(cell) }
    if is_workable and works.shortfall(cell) > 0 { chores.to_supply.add(cell) }
    if works.is_ready(cell, reach, is_raining) { chores.to_finish.add(cell) }
  }

  for cell in 0..cell_count {
    if works.earth.piles[cell] > 0 and works.spare(cell) > 0 {
      chores.spare[cell] = works.spare(cell)
    }
  }

  if chores.to_supply.is_empty() and chores.spare.all((cell, _) => cell == heap_cell) {
    return chores
  }

  // An edited save may have a floating tile, and no pellet can be carried to or from that.
  within_walk = flood(heap_cell, (from, _, _) => works.is_walkable(from))
  chores.to_supply.retain_all(within_walk)
  chores.spare.retain((cell, _) => within_walk.has(cell))

  // Until the digging and taking down are over, there may be more pellets to come.
  if chores.to_finish.has_any(within_walk) { return chores }

  // A site that only waits for the rain to stop may yet have to give up its pellets.
  sites = works.plans.keys().filter(cell => {
    chores.to_supply.has(cell)
      or (within_walk.has(cell)
        and works.price(cell) > 0
        and works.is_ready(cell, reach, is_raining: false))
  })

  chores.ration(
    works,
    sites.sorted_by(site => (is_rained_off(site, is_raining), works.shortfall(site))),
  )
  chores
}

// Keeps only as many sites as the pellets can finish, and frees those that lie at the others. The
// sites that are out of the rain come first, and then those that lack least, so carrying pellets to
// them never changes the choice.
fn Chores.ration(edit self, works: Works, sites: [Cell]) {
  var pellets = works.earth.ledger().carried
    + @spare.values().sum()
    + sites.sum(site => works.earth.loose(site) - works.spare(site))
  for site in sites {
    if works.price(site) <= pellets {
      pellets -= works.price(site)
      continue
    }

    @to_supply.swap_remove(site)
    @demand -= works.shortfall(site)
    if works.earth.loose(site) > 0 { @spare[site] = works.earth.loose(site) }
  }
}

// Whether a worker who has come to a cell for a pellet may still take one.
pub fn may_take_from(works: Works, cell: Cell, reach: Int, is_raining: Bool) -> Bool {
  works.spare(cell) > 0 or survey(works, reach, is_raining, []).spare.has(cell)
}

// Crosses off a job that a worker has taken.
pub fn Chores.cross_off(edit self, job: Job) {
  match job {
    :rest => {}
    :plant(cell) => @to_plant.retain(chamber => chamber != cell)
    :finish(cell) => @to_finish.swap_remove(cell)
    :deliver(_) => @demand -= 1
    :fetch(cell) => {
      @demand -= 1
      left = (@spare.get(cell) else 0) - 1
      if left > 0 { @spare[cell] = left } else { _ = @spare.swap_remove(cell) }
    }
  }
}

// Pellets that lie about are always cleared away, but the heap is left until they're needed.
pub fn Chores.should_fetch_from(self, cell: Cell) -> Bool {
  @spare.has(cell) and (cell != heap_cell or (@demand > 0 and not @to_supply.is_empty()))
}
