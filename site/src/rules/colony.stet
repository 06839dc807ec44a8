// The whole colony, and how it moves on in time.
import random { Rng }
import ./air { Air }
import ./blueprint { heap_cell }
import ./breaths { Breaths }
import ./chores { survey }
import ./earth { Earth }
import ./gardens { Gardens }
import ./grid { Cell, cell_count, level_of, sky_rows }
import ./weather { Weather }
import ./worker { Worker }
import ./works { Works, queen_cell }

// The queen feeds the founders herself, so a colony never dies out.
pub const founders = 10
pub const most_workers = 150
pub const first_reach = 4
pub const workers_per_level = 4

const first_morning = 7.5
const longest_step = 0.1
const seconds_to_hatch = 1.2
const seconds_to_starve = 6.0

// Each of these is the share of its cell's fresh air that something breathes in a second.
const queen_breath = 0.05
const garden_breath = 0.07

pub data Colony {
  works: Works,
  air: Air,
  gardens: Gardens = Gardens(),
  workers: List<Worker> = [],
  breaths: Breaths = Breaths {},
  goals_met: Int = 0,
  weather: Weather = Weather { hours: first_morning },
  // How long there has been food to spare, or if it's negative, how long it has been short.
  seconds_of_plenty: F64 = 0.0,
  rng: Rng = random.new(1),
}

pub fn Colony.new(take earth: Earth, worker_count: Int = founders) -> Colony {
  var colony = Colony { air: Air(earth.tiles), works: Works { earth } }
  for _ in 0..worker_count {
    cell = colony.rng.choice(colony.air.pockets)?.cell else queen_cell
    colony.hatch(cell)
  }

  colony
}

// The highest level that the workers can build at.
pub fn Colony.reach(self) -> Int {
  min(first_reach + (@workers.size - founders) / workers_per_level, sky_rows)
}

pub fn Colony.workers_fed(self) -> Int { min(founders + @gardens.workers_fed(), most_workers) }

// The level of the mound's highest tile.
pub fn Colony.height(self) -> Int {
  top = @works.earth.tiles.find_where(tile => tile.is_made()) else return 0
  max(level_of(top), 0)
}

pub fn Colony.advance(edit self, seconds: F64) {
  steps = (seconds / longest_step).ceil().to_int() else panic("a time is finite")
  for _ in 0..steps { @step(seconds / F64(steps)) }
}

fn Colony.step(edit self, seconds: F64) {
  @work(seconds)
  @breathe(seconds)
  @feed(seconds)
}

// Moves on everything but the workers.
pub fn Colony.breathe(edit self, seconds: F64) {
  @weather = @weather.after(seconds)
  @air.fit_to(@works.earth.tiles)
  @air.breathe(queen_cell, queen_breath * seconds)
  for cell, _ in @gardens.crops { @air.breathe(cell, garden_breath * seconds) }
  @air.advance(seconds, @weather)
  @breaths.record(@air, @weather)
  @gardens.grow(seconds, @works.earth.tiles, @air.freshness)
}

fn Colony.work(edit self, seconds: F64) {
  for i in 0..@workers.size {
    @workers[i].advance(seconds, @works)
    if @workers[i].is_done() { @complete_job(i) }
  }

  if not @workers.any(worker => worker.is_done()) { return }
  reach = @reach()
  for cell in 0..cell_count {
    if @works.earth.piles[cell] > 0 { @works.let_fall(cell, reach) }
  }

  @hand_out_jobs()
}

// The plans may have changed since a worker set out, so each job checks that it's still wanted.
fn Colony.complete_job(edit self, i: Int) {
  reach = @reach()
  match @workers[i].job {
    :rest => {}
    :finish(cell) => @works.finish(cell, reach)
    :plant(cell) => _ = @gardens.plant(cell, @works.earth.tiles, @air.freshness)
    :fetch(cell) => if @works.spare(cell) > 0 { @workers[i].load = @works.earth.pick_up(cell) }
    :deliver(cell) => {
      if cell != heap_cell and @works.shortfall(cell) == 0 { return }
      pellet = @workers[i].load.take() else panic("only a worker with a load delivers")
      @works.earth.put_down(pellet, cell)
      @works.finish(cell, reach)
    }
  }
}

fn Colony.hand_out_jobs(edit self) {
  var chores = survey(@works, @reach(), @gardens.freshest_empty(@works.earth.tiles, @air.freshness))
  for worker in @workers {
    if not worker.is_done() { chores.cross_off(worker.job) }
  }

  for edit worker in @workers {
    if worker.is_done() { worker.take_job(edit chores, @works, edit @rng) }
  }
}

fn Colony.feed(edit self, seconds: F64) {
  surplus = @workers_fed() - @workers.size
  @seconds_of_plenty = match surplus {
    0 => 0.0
    1.. => max(@seconds_of_plenty, 0.0) + seconds
    else => min(@seconds_of_plenty, 0.0) - seconds
  }

  if @seconds_of_plenty >= seconds_to_hatch { @hatch(queen_cell) }
  if @seconds_of_plenty <= -seconds_to_starve { @starve() }
}

fn Colony.hatch(edit self, at: Cell) {
  @workers.push(Worker { at, came_from: at, pace: 0.8 + 0.4 * @rng.float() })
  @seconds_of_plenty = 0.0
}

// A worker that's carrying a pellet lives to put it down, or that pellet would be lost.
fn Colony.starve(edit self) {
  i = @workers.find_last_where(worker => worker.load is none) else return
  _ = @workers.remove(i)
  @seconds_of_plenty = 0.0
}
