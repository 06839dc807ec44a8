import ./colony { Colony }
import ./grid { spot }
import ./holdups { standstill }
import ./mounds

const seconds_in_a_day = 48

fn surface(from: Int, to: Int) -> List<Cell> {
  List.filled_by(to - from + 1, i => spot(from + i, 1))
}

// These are the pellets that are dug, built in, carried and spare.
fn ledger(colony: Colony) -> List<Int> {
  counts = colony.works.earth.ledger()
  [counts.dug, counts.built, counts.carried, counts.spare]
}

fn expect_rest(edit colony: Colony, seconds: Int) {
  for _ in 0..10 * seconds {
    colony.advance(0.1)
    expect colony.workers.all(worker => worker.load is none and worker.job is :rest | :plant(_))
  }
}

test "ten pellets build three of six walls, and eight more build the rest" {
  var colony = mounds.founding()
  colony.draw(surface(-10, -4), :wall)
  expect colony.works.plans.size == 6
  colony.advance(20.0)
  expect ledger(colony) == [28, 27, 0, 1]
  expect colony.works.plans.size == 3 and standstill(colony) == :no_pellets
  expect_rest(edit colony, seconds_in_a_day)

  colony.draw([spot(0, -3), spot(0, -4)], :tunnel)
  colony.advance(30.0)
  expect ledger(colony) == [36, 36, 0, 0] and colony.works.plans.is_empty()
}

test "two pellets that can't finish a wall build a tunnel that's drawn later" {
  var colony = mounds.founding()
  colony.draw(surface(2, 6), :wall)
  colony.draw([spot(0, -3)], :tunnel)
  colony.advance(30.0)
  expect ledger(colony) == [32, 30, 0, 2]

  colony.draw([spot(-2, 1)], :tunnel)
  expect standstill(colony) is none
  colony.advance(20.0)
  expect ledger(colony) == [32, 32, 0, 0] and colony.works.plans.values() == [:wall]
}

test "pellets that are dug far apart are brought together" {
  var colony = mounds.founding()
  colony.draw(surface(-20, 20), :wall)
  planned = colony.works.plans.size
  colony.advance(30.0)
  colony.draw([-16, -12, 5, 9, 13, 17].map(across => spot(across, 0)), :tunnel)
  colony.advance(60.0)
  expect ledger(colony) == [52, 51, 0, 1] and colony.works.plans.size == planned - 11
}
