import random
import ./airing { set_freshness }
import ./blueprint
import ./colony { Colony }
import ./grid { spot }
import ./mounds
import ./pits { five_pits, nine_pits, pit, with_pits }
import ./restoring { reloaded }
import ./scribbling { scribble }
import ./watching { hours_at, ledger }

// Each planter's chamber, in the grid's order.
fn taken(colony: Colony) -> List<Cell> {
  colony.workers
    .filter_map(worker => if worker.job is :plant(cell) { some(cell) } else { none })
    .sorted()
}

fn has_empty_chamber(colony: Colony) -> Bool {
  colony.works.earth.tiles.count(tile => tile == :garden) > colony.gardens.crops.size
}

// Moves on by a tenth of a second, and checks the rules that every step keeps.
fn step(edit colony: Colony) {
  before = copy colony
  colony.advance(0.1)
  chambers = taken(colony)
  expect Set.of(chambers).size == chambers.size
  expect chambers.all(cell => colony.gardens.is_empty_chamber(colony.works.earth.tiles, cell))
  expect colony.workers.all(worker => worker.load is none or not worker.is_planter())
  if chambers.any(cell => not has_planter(before.workers, cell)) {
    expect 2 * chambers.size <= before.workers.size
  }

  for cell, _ in colony.gardens.crops {
    if before.gardens.crops.has(cell) { continue }
    expect before.workers.any(worker => worker.job == :plant(cell) and worker.at == cell)
  }
}

fn run(edit colony: Colony, seconds: F64) {
  for _ in 0..(10.0 * seconds).round().to_int_clamped() { step(edit colony) }
}

test "ten workers plant five pits at once, in the sun or the rain" {
  var colony = with_pits(five_pits, 10, hours: each(7.5, hours_at(3, 16.0)))
  for tenths in 1..=110 {
    step(edit colony)
    expect ledger(colony) == [48, 18, 0, 30]
    if tenths == 5 { expect taken(colony) == five_pits.map(pit) }
  }

  expect colony.gardens.crops.size == 7 and taken(colony) == []
}

test "forty workers plant nine pits at once" {
  var colony = with_pits(nine_pits, 40)
  run(edit colony, 0.5)
  expect taken(colony) == nine_pits.map(pit)
  run(edit colony, 10.5)
  expect colony.gardens.crops.size == 11
}

test "eleven workers plant nine pits, five at a time" {
  var colony = with_pits(nine_pits, 11)
  for tenths in 1..=210 {
    step(edit colony)
    expect if tenths == 5 { taken(colony).size == 5 } else { taken(colony).size <= 5 }
  }

  expect colony.gardens.crops.size == 11 and ledger(colony) == [64, 18, 0, 46]
}

test "a pit that's made a tunnel after its planter set out ends up with no crop" {
  var colony = with_pits(five_pits, 10)
  run(edit colony, 0.5)
  colony.draw([pit(20)], :tunnel)
  run(edit colony, 19.5)
  expect colony.works.earth.tiles[pit(20)] == :tunnel and not colony.gardens.crops.has(pit(20))
  expect colony.gardens.crops.size == 6 and taken(colony) == [] and colony.works.plans.is_empty()
}

test "planters set out again after a reload" {
  var colony = with_pits(five_pits, 10)
  run(edit colony, 0.5)
  colony = reloaded(colony)
  run(edit colony, 11.0)
  expect colony.gardens.crops.size == 7 and ledger(colony) == [48, 18, 0, 30]
}

test "planters wait for the freshest pit, while the other half of the colony builds" {
  var colony = with_pits(nine_pits, 10)
  for across in nine_pits { set_freshness(edit colony, pit(across), F64(across) / 20.0) }
  colony.draw([spot(0, -3)], :tunnel)
  run(edit colony, 4.5)
  expect taken(colony) == [12, 14, 16, 18, 20].map(pit) and colony.works.plans.is_empty()
  expect colony.workers.any(worker => worker.is_waiting()) and colony.gardens.crops.size == 2
  run(edit colony, 10.0)
  expect colony.gardens.crops.keys()[2..] == nine_pits.reversed().map(pit)
}

test "75 chambers take no longer than the longest walk and three seconds, though the colony starves" {
  drawing = "-\n{"g".repeat(41)}\n{"g".repeat(34)}\no"
  var colony = Colony(blueprint.build(drawing), worker_count: 150), rng = random.new(each(0..3))
  step(edit colony)
  expect taken(colony).size == 75

  // The planter with the longest walk holds up all the others.
  walks = colony.workers.filter_map(worker => if worker.job is :plant(cell) {
    some((cell, F64(worker.route.size) / (4.5 * worker.pace)))
  } else {
    none
  })

  (furthest, seconds) = walks.max_by(walk => walk.1) else panic("there are planters")
  for (cell, _) in walks { set_freshness(edit colony, cell, 0.3 * rng.float()) }
  set_freshness(edit colony, furthest, 1.0)
  run(edit colony, seconds + 3.0)
  expect colony.gardens.crops.size == 75 and colony.gardens.crops.keys()[0] == furthest
  expect colony.workers.size < 150
}

test "a planter gives up the stalest pit when one with no planter becomes the freshest" {
  var colony = with_pits(nine_pits, 10)
  step(edit colony)
  for across in [4, 6, 10, 12] { set_freshness(edit colony, pit(across), 0.5) }
  set_freshness(edit colony, pit(20), 1.0)
  run(edit colony, 20.0)
  expect colony.gardens.crops.keys()[2..] == [20, 4, 6, 10, 12, 8, 14, 16, 18].map(pit)
}

test "the planter that has waited longest stays for a day, and is then the first to give up" {
  (longest_wait, leaver) = each((47.0, 1), (49.0, 0))
  var workers = List<Worker>()
  for at, seconds in [longest_wait, 1.0, 2.0] {
    workers.push(Worker { at, came_from: at, job: :plant(at), seconds_left: -seconds })
  }

  expect who_gives_up(workers, [0.1, 0.2, 0.3]) == leaver
}

test "every pit is planted, though the freshest air moves on faster than any worker can follow" {
  set_time_limit(120s)
  pits = [-20, 20, -18, 18, -16, 16, -14, 14, -12, 12, -10, 10]
  var colony = with_pits(pits, each(10, 13))
  while has_empty_chamber(colony) {
    turn = colony.weather.hour().floor().to_int_clamped()
    for i, across in pits {
      set_freshness(edit colony, pit(across), F64((i + turn) % pits.size) / F64(pits.size))
    }

    step(edit colony)
    expect colony.weather.day() <= 12
  }
}

test "a planter turns back as soon as its chamber falls" {
  drawing = "{".".repeat(40)}g\n-\no\no\n{"o".repeat(9)}"
  var colony = Colony(blueprint.build(drawing), hours: hours_at(3, 14.9))
  step(edit colony)
  expect taken(colony) == [spot(20, 1)]
  run(edit colony, 0.2)
  expect colony.works.earth.tiles[spot(20, 1)] == :sky and taken(colony) == []
  run(edit colony, 48.0)
  expect colony.gardens.crops.keys() == [spot(20, 1)]
}

test "whatever is drawn, and through a storm, every chamber is planted in the end" (seed: Int) {
  set_time_limit(120s)
  var rng = random.new(seed)
  var colony = with_pits(nine_pits, 10 + rng.below(8), hours: hours_at(3, 0.0))
  colony.plan_drawing(mounds.first_loop)
  for _ in 0..12 {
    scribble(edit colony, edit rng)
    (across, level) = (rng.below(36) - 20, rng.below(3) - 1)
    colony.draw(List.filled_by(3, i => spot(across + i, level)), :garden)
    run(edit colony, 6.0 * rng.float())
  }

  while has_empty_chamber(colony) {
    step(edit colony)
    expect colony.weather.day() <= 9
  }
}
