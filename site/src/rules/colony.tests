import ./airing { hold_at, set_freshness }
import ./earth { Tile }
import ./grid { is_underground, spot }
import ./mounds
import ./pits { five_pits, pit, with_pits }
import ./scribbling { scribble }
import ./blueprint

test "a colony that's left alone stays stuffy and small" {
  var colony = mounds.founding()
  colony.advance(100.0)
  expect colony.gardens.crops.size == 2 and colony.air.percent_fresh(queen_cell) < 15
  expect colony.workers.size == 10 and colony.reach() == 4 and colony.height() == 2
}

test "the first loop pays for itself and feeds more workers, who starve if it's blocked" {
  var colony = mounds.founding()
  colony.plan_drawing(mounds.first_loop)
  colony.advance(30.0)
  expect colony.works.plans.is_empty() and colony.air.convection.loop_count() == 1
  colony.advance(70.0)

  // It airs one of the two gardens.
  expect colony.workers.size == 10 + 4

  colony.draw([spot(2, 1)], :sky)
  colony.advance(120.0)
  expect colony.workers.size == 10
}

test "building stops when the pellets run out, and goes on when more are dug" {
  var colony = mounds.founding()
  for across in 3..9 { colony.works.plan(spot(across, 1), :wall) }
  colony.advance(30.0)
  expect colony.works.plans.size == 3

  for across in 3..5 { colony.works.plan(spot(across, -2), :tunnel) }
  colony.advance(30.0)
  expect colony.works.plans.is_empty() and colony.works.earth.ledger().spare == 0
}

test "nothing is built above the workers' reach" {
  var colony = mounds.founding()
  for level in 3..=5 { colony.works.plan(spot(0, level), :wall) }
  colony.advance(30.0)
  expect colony.height() == 4 and colony.works.plans.keys() == [spot(0, 5)]
}

test "a worker walks past a stale chamber to plant a fresher one" {
  var colony = Colony(blueprint.build("......o\n-------\n......g\n......o\n...ogoo"))
  hold_at(edit colony.air, colony.weather.hours, 100)
  colony.advance(10.0)
  expect colony.gardens.crops.keys() == [spot(3, 0), spot(1, -2)]
}

fn has_floating_tiles(tiles: [Tile]) -> Bool {
  var floating = List
    .filled_by(cell_count, i => Cell(i))
    .filter(cell => tiles[cell].is_made() and level_of(cell) > 1)
  loop {
    left = floating.filter(
      cell => grid.neighbors(cell).all(next => floating.has(next) or not tiles[next].is_made())
    )
    if left.size == floating.size { return not left.is_empty() }
    floating = left
  }
}

test "however the plans keep changing, no pellet is lost and nothing is left in the air" {
  var colony = mounds.founding(), rng = random.new(each(0..12))
  for _ in 0..60 {
    scribble(edit colony, edit rng)
    colony.advance(3.0 * rng.float())
    earth = colony.works.earth
    expect earth.ledger().carried == colony.workers.count(worker => worker.load is not none)
    expect not has_floating_tiles(earth.tiles)
    expect colony.air.pockets == Air(earth.tiles).pockets
  }

  // Once the plans are dropped, every spare pellet finds its way to the heap.
  colony.works.plans.clear()
  colony.advance(90.0)
  ledger = colony.works.earth.ledger()
  expect ledger.carried == 0 and ledger.spare == colony.works.earth.piles[heap_cell]
}

// A colony with 82 thriving gardens.
fn well_fed(worker_count: Int) -> Colony {
  drawing = "{"-".repeat(41)}\n{"g".repeat(41)}\n{"g".repeat(41)}\no"
  crops = Map.of(blueprint.read_drawing(drawing)[..82], ((cell, _)) => (cell, 1.0))
  Colony(blueprint.build(drawing), worker_count: worker_count, crops: crops)
}

test "hatching stops at 150 workers, however much food there is" {
  var colony = well_fed(149)
  colony.advance(4.0)
  expect colony.gardens.workers_fed() > 150
  expect colony.workers.size == 150 and colony.workers_fed() == 150
}

test "a hungry colony loses a worker whose jaws are empty, or else nobody" {
  var colony = Colony(blueprint.build("-----\n..o..\n..o..\nooooo"), worker_count: 12)
  for i in 1..12 {
    colony.workers[i].load = colony.works.earth.pick_up(heap_cell)
  }

  for _ in 0..2 {
    colony.feed(seconds_to_starve)
    expect colony.workers.size == 11 and colony.workers.all(worker => worker.load is not none)
  }
}

test "a hungry colony keeps its planters" {
  var colony = with_pits(five_pits, 11)
  colony.advance(0.1)
  colony.workers.reverse()
  expect colony.workers[10].is_planter()
  colony.feed(seconds_to_starve)
  expect colony.workers.size == 10 and colony.workers.count(worker => worker.is_planter()) == 5
}

test "a planter whose chamber becomes a tunnel takes other work, without walking on to it" {
  var colony = with_pits([20], 10)
  colony.advance(0.5)
  expect colony.workers[0].job == :plant(pit(20))
  colony.draw([pit(20)], :tunnel)
  colony.works.finish(pit(20), colony.reach(), is_raining: false)
  colony.draw(List.filled_by(11, i => pit(i - 20)), :tunnel)
  colony.advance(1.5)
  expect colony.workers[0].job is :finish(_)
}

test "a worker doesn't plant a chamber that another overtook while it walked" {
  (first_choice, overtaker) = (spot(-4, -2), spot(4, -2))
  var colony = Colony(blueprint.build("---------\n....#....\n....#....\ngooooooog"))
  set_freshness(edit colony, first_choice, 0.6)
  colony.advance(0.1)
  expect colony.workers.count(worker => worker.job == :plant(first_choice)) == 1

  set_freshness(edit colony, overtaker, 1.0)
  colony.advance(15.0)
  expect colony.gardens.crops.keys() == [overtaker, first_choice]
}

test "workers hatch about a second apart, and starve six seconds apart until ten are left" {
  var fed = well_fed(10)
  fed.advance(4.5)
  expect fed.workers.size == 13

  var hungry = Colony(mounds.founding().works.earth, worker_count: 13)
  hungry.advance(3.0)
  for left in [13, 12, 11, 10, 10, 10] {
    expect hungry.workers.size == left
    hungry.advance(6.0)
  }
}

test "every four workers reach one tile higher, up to the top of the picture" {
  expect [10, 13, 14, 18, 65, 66, 150].map(count => well_fed(count).reach())
    == [4, 4, 5, 6, 17, 18, 18]
}

test "a wall that's taken down from an overhang falls at once, and ends up on the heap" {
  var colony = Colony(blueprint.build("..###\n..#..\n..#..\n-----\n..o..\n..o..\nooooo"))
  before = colony.works.earth.piles[heap_cell]
  colony.draw([spot(1, 3), spot(2, 3)], :sky)
  for _ in 0..300 {
    colony.advance(0.1)
    expect colony.works.earth.loose(spot(2, 3)) == 0
  }

  expect colony.works.earth.piles[heap_cell] == before + 6
}

// Steps alone don't move the clock, so the rain never stops.
test "in endless rain, the work below gets the pellets it needs, and then all rest" (seed: Int) {
  set_time_limit(120s)
  var colony = Colony(mounds.founding().works.earth, hours: 64.0), rng = random.new(seed)
  for _ in 0..6 {
    scribble(edit colony, edit rng)
    for _ in 0..rng.below(80) { colony.step(0.1) }
  }

  colony.draw([-2, -1, 1, 2].map(across => spot(across, -2)), :wall)
  for _ in 0..400 { colony.step(0.1) }
  for _ in 0..50 {
    colony.step(0.1)
    expect colony.workers.all(worker => worker.load is none and worker.job is :rest | :plant(_))
  }

  works = colony.works
  for cell, _ in works.plans {
    if is_underground(cell) and works.is_workable(cell, colony.reach()) {
      expect works.price(cell) > works.earth.ledger().spare
    }
  }
}
