// One termite, which takes a job, walks to it, and does it.
import random { Rng }
import ./chores { Chores, Job }
import ./earth { Pellet }
import ./grid { Cell, heap_cell }
import ./routes { nearest, stroll }
import ./works { Works }

// Speeds are in cells a second.
const working_speed = 4.5
const strolling_speed = 1.1

table seconds_for(job: Job) -> F64 {
  :rest       => 0.3
  :finish(_)  => 0.6
  :fetch(_)   => 0.1
  :deliver(_) => 0.15
  :plant(_)   => 0.8
}

pub data Worker {
  at: Cell,
  came_from: Cell,
  // Workers differ a little in speed, so that they don't walk in a clump.
  pace: F64 = 1.0,
  job: Job = :rest,
  load: Pellet? = none,
  route: List<Cell> = [],
  // How far it has got toward the next cell of its route, from 0 to 1.
  stride: F64 = 0.0,
  // How long its job will still take, once it's there. It goes on down while a planter waits.
  seconds_left: F64 = 0.0,
}

pub fn Worker.is_done(self) -> Bool { @route.is_empty() and @seconds_left <= 0.0 }

pub fn Worker.is_planter(self) -> Bool { @job is :plant(_) }

// A planter that has done its part still has to wait for its chamber's turn.
pub fn Worker.is_waiting(self) -> Bool { @is_done() and @job == :plant(@at) }
pub fn Worker.is_free(self) -> Bool { @is_done() and not @is_planter() }

pub fn Worker.seconds_waited(self) -> F64 { -@seconds_left }
pub fn Worker.share_of_job_left(self) -> F64 { max(@seconds_left, 0.0) / seconds_for(@job) }

// Walks or works for a while.
pub fn Worker.advance(edit self, seconds: F64, works: Works) {
  claim @load == old @load

  if not works.is_walkable(@at) or not works.is_walkable(@route.last() else @at) {
    // The way has been taken down, so it drops to a footing and thinks again.
    at = works.landing(@at)
    self = Worker { at, came_from: at, pace: @pace, load: @load }
    return
  }

  if @route.is_empty() {
    @seconds_left -= seconds
    return
  }

  @stride += seconds * @pace * (if @job == :rest { strolling_speed } else { working_speed })
  if @stride >= 1.0 and @route.pop() is some(next) {
    @came_from = @at
    @at = next
    @stride = if @route.is_empty() { 0.0 } else { @stride - 1.0 }
  }
}

pub fn Worker.take_job(edit self, edit chores: Chores, works: Works, edit rng: Rng) {
  claim @load == old @load

  // It only sets out with empty jaws, for a chamber that was on offer and no longer is.
  claim if @job is :plant(cell) {
    @load is none and (old chores).to_plant.has(cell) and not chores.to_plant.has(cell)
  }

  claim every cell in chores.to_plant { (old chores).to_plant.has(cell) }
  claim chores.to_plant.size <= (old chores).to_plant.size - (if @is_planter() { 1 } else { 0 })

  (job, route) = @choose(chores, works) else (Job.rest, stroll(works, @at, edit rng))
  chores.cross_off(job)
  @job = job
  @route = route
  @seconds_left = seconds_for(job)
}

// It finishes the step that it's taking, and is then free.
pub fn Worker.leave_job(edit self) {
  @job = :rest
  @route = if @route.last() is some(next) { [next] } else { [] }
  @seconds_left = 0.0
}

fn Worker.choose(self, chores: Chores, works: Works) -> (Job, List<Cell>)? {
  if @load is not none {
    sites = if chores.to_supply.is_empty() { Set.of([heap_cell]) } else { chores.to_supply }
    trip = try nearest(works, @at, cell => sites.has(cell))
    return (:deliver(trip.goal), trip.route)
  }

  if chores.to_plant.first() is some(chamber)
      and nearest(works, @at, cell => cell == chamber) is some(trip) {
    return (:plant(chamber), trip.route)
  }

  if not chores.to_finish.is_empty()
      and nearest(works, @at, cell => chores.to_finish.has(cell)) is some(trip) {
    return (:finish(trip.goal), trip.route)
  }

  if not chores.spare.any((cell, _) => chores.should_fetch_from(cell)) { return none }
  trip = try nearest(works, @at, cell => chores.should_fetch_from(cell))
  (:fetch(trip.goal), trip.route)
}
