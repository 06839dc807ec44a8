import random
import ./blueprint
import ./colony { Colony }
import ./earth { Tile, cost }
import ./grid { spot }
import ./holdups { standstill }
import ./mounds
import ./restoring { reloaded }
import ./scribbling { scribble }
import ./watching { ledger }

const seconds_in_a_day = 48

fn surface(from: Int, to: Int) -> List<Cell> {
  List.filled_by(to - from + 1, i => spot(from + i, 1))
}

fn expect_rest(edit colony: Colony, seconds: Int) {
  for _ in 0..10 * seconds {
    colony.advance(0.1)
    expect colony.workers.all(worker => worker.load is none and worker.job is :rest | :plant(_))
  }
}

test "ten pellets build three of six walls, and eight more build the rest" {
  var colony = mounds.founding()
  colony.draw(surface(-10, -4), :wall)
  expect colony.works.plans.size == 6
  colony.advance(20.0)
  expect ledger(colony) == [28, 27, 0, 1]
  expect colony.works.plans.size == 3 and standstill(colony) == :no_pellets
  expect_rest(edit colony, seconds_in_a_day)

  colony.draw([spot(0, -3), spot(0, -4)], :tunnel)
  colony.advance(30.0)
  expect ledger(colony) == [36, 36, 0, 0] and colony.works.plans.is_empty()
}

test "two pellets that can't finish a wall build a tunnel that's drawn later" {
  var colony = mounds.founding()
  colony.draw(surface(2, 6), :wall)
  colony.draw([spot(0, -3)], :tunnel)
  colony.advance(30.0)
  expect ledger(colony) == [32, 30, 0, 2]

  colony.draw([spot(-2, 1)], :tunnel)
  expect standstill(colony) is none
  colony.advance(20.0)
  expect ledger(colony) == [32, 32, 0, 0] and colony.works.plans.values() == [:wall]
}

test "pellets that are dug far apart are brought together" {
  var colony = mounds.founding()
  colony.draw(surface(-20, 20), :wall)
  planned = colony.works.plans.size
  colony.advance(30.0)
  colony.draw([-16, -12, 5, 9, 13, 17].map(across => spot(across, 0)), :tunnel)
  colony.advance(60.0)
  expect ledger(colony) == [52, 51, 0, 1] and colony.works.plans.size == planned - 11
}

test "a saved colony whose pellets lie on ten half-built walls finishes three" {
  var earth = mounds.founding().works.earth
  for cell in surface(2, 11) {
    earth.put_down(earth.pick_up(heap_cell) else panic("the heap has ten"), cell)
  }

  var stuck = Colony(earth)
  stuck.draw(surface(2, 11), :wall)
  var colony = reloaded(stuck)
  colony.advance(20.0)
  expect ledger(colony) == [28, 27, 0, 1] and colony.works.earth.piles[heap_cell] == 1
}

test "walls go up as fast as the pellets for them are dug" {
  var colony = mounds.founding()
  colony.draw(surface(-20, 20), :wall)
  colony.draw(List.filled_by(41, i => spot(i - 20, 0)), :tunnel)

  // Taking each pellet straight to the nearest site does it in 24.4 seconds.
  colony.advance(27.0)
  expect colony.works.plans.is_empty()
}

// Lets the workers do all that they will, and checks by the ledger that they couldn't do more.
fn expect_work_to_be_done(edit colony: Colony) {
  last_day = colony.weather.day() + 3
  while not colony.works.plans.is_empty() and standstill(colony) is none | some(:rain) {
    colony.advance(0.5)
    expect colony.weather.day() <= last_day
  }

  for cell, tile in colony.works.plans {
    if tile == :sky or not colony.works.is_workable(cell, colony.reach()) { continue }
    earth = colony.works.earth
    expect earth.ledger().spare < cost(tile, cell) - cost(earth.tiles[cell], cell)
  }

  // A storm would break into their rest, so they first have to see to its repairs too.
  if colony.weather.is_storm_near() {
    while colony.weather.is_storm_near() { colony.advance(0.5) }
    return expect_work_to_be_done(edit colony)
  }

  // This gives them time to clear away what's left.
  colony.advance(30.0)
  expect_rest(edit colony, 5)
}

test "whatever is drawn, work only stops when too few pellets are spare, and then rests" (
  seed: Int,
) {
  set_time_limit(120s)
  var colony = mounds.founding(), rng = random.new(seed)
  for _ in 0..3 {
    for _ in 0..4 {
      scribble(edit colony, edit rng)
      across = rng.below(36) - 20
      colony.draw(surface(across, across + 5), if rng.chance(0.7) { :wall } else { :tunnel })
      colony.draw([spot(rng.below(41) - 20, 0)], :tunnel)
      colony.advance(6.0 * rng.float())
    }

    expect_work_to_be_done(edit colony)
  }
}

// Only a save that's edited by hand has a tile like this one, at 3 across and level 4.
fn under_a_floating(mark: Str, nest_width: Int = 1) -> Colony {
  Colony(blueprint.build("......{mark}\n.\n.\n.\n-\no\no\n{"o".repeat(nest_width)}"))
}

test "no pellets are kept for a plan beside a floating tile" {
  var colony = under_a_floating("#")
  colony.draw([spot(4, 4)] + surface(-3, -1), :wall)
  colony.advance(20.0)
  expect colony.works.plans.keys() == [spot(4, 4)]
}

test "whatever is planned on or beside a floating tile, the work on the ground gets done" {
  // With the narrow nest, some of the workers start in the floating tile, if it's hollow.
  var colony = under_a_floating(each("g", "o", "#"), nest_width: each(41, 1))
  colony.draw([spot(each(3, 4), 4)], each(Tile.garden, :wall, :tunnel, :sky))
  colony.draw(surface(-3, -1), :wall)
  colony.advance(30.0)
  expect surface(-3, -1).all(cell => colony.works.earth.tiles[cell] == :wall)
  expect_rest(edit colony, 5)
}
