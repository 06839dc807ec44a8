// The whole colony, and how it moves on in time.
import random { Rng }
import ./air { Air, Snapshot }
import ./breaths { Breaths }
import ./chores { may_take_from, survey }
import ./damage { Weakness, losses }
import ./earth { Earth, Pellet, Tile }
import ./gardens { Gardens }
import ./grid { Cell, Side, cell_count, heap_cell, level_of, queen_cell, sky_rows }
import ./maze { is_open }
import ./planters
import ./weather { Storm, Weather }
import ./worker { Worker }
import ./works { Works, is_habitable }

// The queen feeds the founders herself, so a colony never dies out.
pub const founders = 10
pub const most_workers = 150
pub const first_reach = 4
pub const workers_per_level = 4

const first_morning = 7.5
const longest_step = 0.1
const seconds_to_hatch = 1.2
const seconds_to_starve = 6.0

// Each of these is the share of its cell's fresh air that something breathes in a second.
const queen_breath = 0.05
const garden_breath = 0.07

// What a storm did, and how the colony stood as it struck.
pub data Strike {
  storm: Storm,
  fallen: List<Cell>,
  // Where each pellet fell from.
  dropped: Map<Pellet, Cell>,
  breathing_height: Int,
  goals_met: Int,
}

pub type Colony {
  pub readonly works: Works,
  pub readonly air: Air,
  pub readonly gardens: Gardens,
  pub readonly workers: List<Worker>,
  pub readonly breaths: Breaths = Breaths {},
  pub readonly goals_met: Int,
  pub readonly weather: Weather,
  // This isn't saved. The clock alone says which storms are over.
  pub readonly last_strike: Strike? = none,
  // How long there has been food to spare, or if it's negative, how long it has been short.
  pub readonly seconds_of_plenty: F64 = 0.0,
  rng: Rng,
}
  // A colony never dies out, or outgrows what a save can hold.
  claim 10 <= @workers.size <= 150
  // The air's maze is the mound as it stands, so the claims about a draft are about that mound.
  claim @air.convection.draft.maze.tiles == @works.earth.tiles
  claim are_loads_held(@workers, @works.earth)
  claim planters.share_no_chamber(@workers)
  claim planters.carry_no_pellet(@workers)
  // Nothing is ever built on the queen's cell or the heap.
  claim @works.is_sound()
  // The clock only moves by `pass_time`, so no storm can be passed by.
  claim every method except [advance, pass_time] { identical(@weather, old @weather) }
  // `advance` is only left out because the air changes between its steps.
  claim every method except [advance] { planted_freshest_first(@works, @gardens, old self) }

// Whether no new crop had staler air than a chamber that was empty then, and still is.
spec fn planted_freshest_first(works: Works, gardens: Gardens, before: Colony) -> Bool {
  every planted: Cell {
    every empty: Cell {
      if gardens.crops.has(planted)
          and not before.gardens.crops.has(planted)
          and before.gardens.is_empty_chamber(before.works.earth.tiles, empty)
          and gardens.is_empty_chamber(works.earth.tiles, empty) {
        not (before.air.freshness[empty] > before.air.freshness[planted])
      }
    }
  }
}

// A pellet that's carried has exactly one worker under it, and no worker holds any other pellet.
spec fn are_loads_held(workers: [Worker], earth: Earth) -> Bool {
  every pellet: Pellet {
    workers.sum(worker => holds(worker, pellet)) == earth.bearers(pellet)
  }
}

spec fn holds(worker: Worker, pellet: Pellet) -> Int {
  if worker.load == pellet { 1 } else { 0 }
}

// The figures that the page reads keep the air's rules, in the mound that it paints.
pub proof fn the_air_fits_the_mound(colony: Colony, cell: Cell, side: Side) {
  spec air = colony.air
  claim air.flow(cell, side) == air.convection.draft.flow(cell, side)
  claim if not is_open(colony.works.earth.tiles, cell, side) { air.flow(cell, side) == 0 }
  claim air.draft_at(cell) == Side.all.sum(way => max(air.flow(cell, way), 0))
  claim air.draft_at(cell) == Side.all.sum(way => max(-air.flow(cell, way), 0))
}

pub fn Colony.new(
  take earth: Earth,
  worker_count: Int = founders,
  take crops: Map<Cell, F64> = Map(),
  hours: F64 = first_morning,
  goals_met: Int = 0,
) -> Colony {
  require founders <= worker_count <= most_workers
  require is_habitable(earth) and not earth.places.has(:carried)
  claim identical(result.works.earth, earth) and result.workers.size == worker_count
  claim identical(result.weather.hours, hours) and result.goals_met == goals_met

  air = Air(earth.tiles)
  weather = Weather { hours }
  var workers = List<Worker>(), rng = random.new(1)
  for _ in 0..worker_count {
    cell = rng.choice(air.pockets)?.cell else queen_cell
    workers.push(hatchling(cell, edit rng))
  }

  Colony { works: Works { earth }, air, gardens: Gardens(crops), workers, goals_met, weather, rng }
}

fn hatchling(at: Cell, edit rng: Rng) -> Worker {
  Worker { at, came_from: at, pace: 0.8 + 0.4 * rng.float() }
}

pub fn Colony.draw(edit self, cells: [Cell], tile: Tile) { @works.draw(cells, tile) }
pub fn Colony.plan_drawing(edit self, drawing: Str) { @works.plan_drawing(drawing) }
pub fn Colony.meet_goal(edit self) { @goals_met += 1 }
pub fn Colony.restore_air(edit self, snapshot: Snapshot) { @air.restore(snapshot, @weather) }

// Takes up the chart and the hatching where a save left them.
pub fn Colony.resume(edit self, seconds_of_plenty: F64) {
  @breaths.record(@air, @weather)
  @seconds_of_plenty = seconds_of_plenty
}

// The highest level that the workers can build at.
pub fn Colony.reach(self) -> Int {
  min(first_reach + (@workers.size - founders) / workers_per_level, sky_rows)
}

pub fn Colony.workers_fed(self) -> Int { min(founders + @gardens.workers_fed(), most_workers) }

// The level of the mound's highest tile.
pub fn Colony.height(self) -> Int {
  top = @works.earth.tiles.find_where(tile => tile.is_made()) else return 0
  max(level_of(top), 0)
}

// The tiles that the next storm would take, if it struck now.
pub fn Colony.at_risk(self) -> Map<Cell, Weakness> {
  losses(@works.earth.tiles, @weather.next_storm().side())
}

pub fn Colony.advance(edit self, seconds: F64) {
  // Crops only come from a step's workers, so none can go round the claims on a step.
  claim never uses Gardens.new
  claim never uses Gardens.plant except [Colony.step]

  steps = (seconds / longest_step).ceil().to_int() else panic("a time is finite")
  for _ in 0..steps {
    @pass_time(seconds / F64(steps))
    @step(seconds / F64(steps))
  }
}

// Moves on the clock, and the draft that it drives. A storm that's due strikes before the step's
// work, which is then in the rain.
pub fn Colony.pass_time(edit self, seconds: F64) {
  // A storm takes exactly the tiles in the warning, and only as the clock passes its hour.
  spec is_due = (old @weather).after(seconds).next_storm() != (old @weather).next_storm()
  claim identical(@weather, (old @weather).after(seconds))
  claim every cell: Cell {
    @works.earth.tiles[cell]
      == if is_due and (old self).at_risk().has(cell) {
        Tile.sky
      } else {
        (old @works).earth.tiles[cell]
      }
  }

  // Every cell is still to be what it was going to be, and no pellet or worker is made or lost.
  claim every cell: Cell { @works.target(cell) == (old @works).target(cell) }
  claim every pellet: Pellet {
    (@works.earth.places[pellet] == :buried) == ((old @works).earth.places[pellet] == :buried)
  }

  claim identical(@workers, old @workers)

  // A storm finds the draft as it is on the stroke of its hour.
  later = @weather.after(seconds)
  until_storm = Weather { hours: min(later.hours, F64(@weather.next_storm().hours())) }
  @air.warm_between(@weather, until_storm)
  if later.next_storm() != @weather.next_storm() { @strike() }
  @air.warm_between(until_storm, later)
  @weather = later
}

fn Colony.strike(edit self) {
  fallen = @at_risk().keys()
  @last_strike = Strike {
    storm: @weather.next_storm(),
    fallen,
    dropped: @works.earth.pellets_in(fallen),
    breathing_height: @air.breathing_height(),
    goals_met: @goals_met,
  }

  @works.knock_down(fallen)
  @gardens.clear_lost_crops(@works.earth.tiles)
  @air.fit_to(@works.earth.tiles)

  // A half-built tile may have lost its footing.
  @let_pellets_fall()
}

fn Colony.step(edit self, seconds: F64) {
  // Workers only do what was planned. Ten reach four tiles up, and every four more add one.
  claim @works.follows_plans_of(old @works, 4 + (old @workers.size - 10) / 4)
  claim if @weather.is_raining() { @works.earth.has_same_mound_as(old @works.earth) }

  // A step only plants by way of `plant`, whose claims say where a crop may appear.
  claim never uses Gardens.plant except [Colony.plant]

  // The planters never grow to more than half of the colony.
  claim planters.head_count(@workers)
    <= max(planters.head_count(old @workers), old @workers.size / 2)

  // Every planter's chamber is still there, and still empty.
  claim planters.have_empty_chambers(@workers, @gardens, @works.earth.tiles)

  @work(seconds)
  @plant()
  if @workers.any(worker => worker.is_free()) {
    @let_pellets_fall()
    @hand_out_jobs()
  }

  @breathe(seconds)
  @feed(seconds)
}

// Moves on the air's freshness and the gardens.
pub fn Colony.breathe(edit self, seconds: F64) {
  claim identical(@works, old @works)
  claim every cell: Cell {
    @gardens.crops.has(cell)
      == ((old @gardens).crops.has(cell) and @works.earth.tiles[cell] == :garden)
  }

  @air.use_up(queen_cell, queen_breath * seconds)
  for cell, _ in @gardens.crops { @air.use_up(cell, garden_breath * seconds) }
  @air.freshen(seconds)
  @breaths.record(@air, @weather)
  @gardens.grow(seconds, @works.earth.tiles, @air.freshness)
}

fn Colony.work(edit self, seconds: F64) {
  claim @works.follows_plans_of(old @works, old @reach())
  claim if @weather.is_raining() { @works.earth.has_same_mound_as(old @works.earth) }
  claim planters.head_count(@workers) <= planters.head_count(old @workers)

  (reach, is_raining) = (@reach(), @weather.is_raining())
  for i in 0..@workers.size {
    invariant are_loads_held(@workers, @works.earth)
    invariant planters.head_count(@workers) <= planters.head_count(old @workers)
    invariant @works.is_sound() and @works.follows_plans_of(old @works, reach)
    invariant if is_raining { @works.earth.has_same_mound_as(old @works.earth) }

    @workers[i].advance(seconds, @works)
    if @workers[i].is_done() {
      complete_job(edit @workers[i], edit @works, reach, is_raining)
    }
  }

  @air.fit_to(@works.earth.tiles)
}

// The plans may have changed since a worker set out, so each job checks that it's still wanted.
fn complete_job(edit worker: Worker, edit works: Works, reach: Int, is_raining: Bool) {
  proved require works.is_sound()
  claim works.is_sound() and works.follows_plans_of(old works, reach)
  claim if is_raining { works.earth.has_same_mound_as(old works.earth) }

  // A pellet is lifted or set down only as this worker takes it or lets it go.
  claim every pellet: Pellet {
    works.earth.bearers(pellet) - (old works).earth.bearers(pellet)
      == holds(worker, pellet) - holds(old worker, pellet)
  }

  match worker.job {
    :rest | :plant(_) => {}
    :finish(cell) => works.finish(cell, reach, is_raining)
    :fetch(cell) => if worker.load is none and may_take_from(works, cell, reach, is_raining) {
      worker.load = works.earth.pick_up(cell)
    }
    :deliver(cell) => {
      if cell != heap_cell and works.shortfall(cell) == 0 { return }
      pellet = worker.load.take() else panic("only a worker with a load delivers")
      works.earth.put_down(pellet, cell)
      works.finish(cell, reach, is_raining)
    }
  }
}

fn Colony.plant(edit self) {
  // A crop only appears where its planter is.
  claim every cell, _ in @gardens.crops {
    (old @gardens).crops.has(cell) or planters.is_attended(old @workers, cell)
  }

  claim planters.head_count(@workers) <= planters.head_count(old @workers)
  claim planters.have_empty_chambers(@workers, @gardens, @works.earth.tiles)

  planters.plant_in_turn(@workers, edit @gardens, @works.earth.tiles, @air.freshness)
  planters.release(edit @workers, @gardens, @works.earth.tiles)
  planters.make_room(edit @workers, @gardens, @works.earth.tiles, @air.freshness)
}

fn Colony.let_pellets_fall(edit self) {
  claim @works.earth.tiles == old @works.earth.tiles and identical(@works.plans, old @works.plans)

  reach = @reach()
  for cell in 0..cell_count {
    if @works.earth.piles[cell] > 0 { @works.let_fall(cell, reach) }
  }
}

fn Colony.hand_out_jobs(edit self) {
  proved require planters.have_empty_chambers(@workers, @gardens, @works.earth.tiles)

  // A planter only sets out if that leaves at most half of the colony as planters.
  claim planters.head_count(@workers) <= max(planters.head_count(old @workers), @workers.size / 2)
  claim planters.have_empty_chambers(@workers, @gardens, @works.earth.tiles)

  to_plant = planters.chambers_to_offer(@workers, @gardens, @works.earth.tiles, @air.freshness)
  var chores = survey(@works, @reach(), @weather.is_raining(), to_plant)
  for worker in @workers {
    if not worker.is_free() { chores.cross_off(worker.job) }
  }

  for edit worker in @workers {
    invariant planters.head_count(@workers) + chores.to_plant.size
      <= max(planters.head_count(old @workers), @workers.size / 2)
    invariant every cell in chores.to_plant {
      @gardens.is_empty_chamber(@works.earth.tiles, cell)
        and not planters.has_planter(@workers, cell)
    }

    if worker.is_free() { worker.take_job(edit chores, @works, edit @rng) }
  }
}

fn Colony.feed(edit self, seconds: F64) {
  surplus = @workers_fed() - @workers.size
  @seconds_of_plenty = match surplus {
    0 => 0.0
    1.. => max(@seconds_of_plenty, 0.0) + seconds
    else => min(@seconds_of_plenty, 0.0) - seconds
  }

  if surplus > 0 and @seconds_of_plenty >= seconds_to_hatch { @hatch() }
  if surplus < 0 and @seconds_of_plenty <= -seconds_to_starve { @starve() }
}

fn Colony.hatch(edit self) {
  proved require @workers.size < most_workers

  @workers.push(hatchling(queen_cell, edit @rng))
  @seconds_of_plenty = 0.0
}

// A worker that's carrying a pellet lives to put it down, or that pellet would be lost. A planter
// lives to plant, or the others would have to wait for a second walk to its chamber.
fn Colony.starve(edit self) {
  proved require @workers.size > founders

  i = @workers.find_last_where(worker => worker.load is none and not worker.is_planter())
    else return
  _ = @workers.remove(i)
  @seconds_of_plenty = 0.0
}
