import random
import ./blueprint
import ./earth { Tile }
import ./grid { spot }
import ./mounds

test "work is at a standstill only when every plan is held up" {
  var colony = mounds.founding()
  expect standstill(colony) is none
  colony.draw([spot(5, -5)], :tunnel)
  expect standstill(colony) == :cut_off
  colony.draw([spot(0, 5)], :wall)
  expect standstill(colony) == :too_high
  colony.draw([spot(0, 3)], :wall)
  expect standstill(colony) is none
}

test "the pellets haven't run out while the last of them are on their way" {
  // Three holes give twelve pellets, and three walls leave just enough for one more.
  var colony = Colony(blueprint.build("###\n---\n.o.\n.o.\n.o."))
  colony.draw([spot(0, 2)], :wall)
  for _ in 0..150 {
    colony.advance(0.1)
    expect standstill(colony) is none
  }

  expect colony.height() == 2
}

test "no part of the suggested loop is said to be cut off" {
  var colony = mounds.founding()
  colony.plan_drawing(mounds.first_loop)
  for cell, _ in colony.works.plans { expect holdup_at(colony, cell) is none }
}

test "the player isn't told to erase what's already crossed" {
  var colony = mounds.founding()
  colony.draw([spot(0, 1), spot(0, 2)], :sky)
  expect holdup_at(colony, spot(0, 1)) is none
}

test "a plan that waits its turn shares the holdup of those before it" {
  var colony = mounds.founding()
  colony.plan_drawing("..###\n..#.#\n..#..\n.....\n.....\n-----")
  expect holdup_at(colony, spot(2, 4)) == :too_high

  // Three holes pay for exactly four walls.
  var poor = Colony(blueprint.build(".#.\n###\n---\n.o.\n.o.\n.o."))
  poor.draw([spot(0, 3), spot(0, 4)], :wall)
  expect holdup_at(poor, spot(0, 4)) == :no_pellets
}

// A quarry with pellets for any of the plans below, under a tree of walls. Having no arch, it
// leaves the workers no choice about which tiles can come down.
const orchard = """
  ..............#.#..........
  ............#####..........
  ..............#............
  ............####...........
  ..............#............
  ---------------------------
  .............o.............
  .............o.............
  ooooooooooooooooooooooooooo
  ooooooooooooooooooooooooooo
  """

test "a plan is said to be held up exactly if the workers would never finish it" {
  set_time_limit(120s)
  var colony = Colony(blueprint.build(orchard)), rng = random.new(each(0..8))
  tile = each(Tile.tunnel, Tile.sky)
  colony.draw(List.filled_by(60, _ => spot(rng.below(7) - 2, rng.below(14) - 7)), tile)
  held_up = colony.works.plans.keys().filter(cell => holdup_at(colony, cell) is not none)

  while not colony.works.plans.is_empty() and standstill(colony) is none {
    colony.advance(1.0)
    expect colony.weather.day() <= 5
  }

  colony.advance(10.0)
  expect colony.works.plans.keys().sorted() == held_up.sorted()
}
