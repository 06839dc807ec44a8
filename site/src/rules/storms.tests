// Whole colonies, played through their storms.
import random
import ./blueprint
import ./colony { Colony }
import ./earth { Tile }
import ./grid { Cell, Side, cell_count, is_underground, spot }
import ./holdups { holdup_at, standstill }
import ./mounds
import ./readings { Reading, read_cell }
import ./scribbling { scribble }
import ./watching { hours_at, ledger, run_until }

fn weather_storm(edit colony: Colony, day: Int) -> List<Cell> {
  run_until(edit colony, day, 14.99)
  let_strike(edit colony)
}

// Takes the clock over 15:00, and checks that just the tiles in the warning fall. Returns them.
fn let_strike(edit colony: Colony) -> List<Cell> {
  (before, warned) = (copy colony.works.earth.tiles, colony.at_risk().keys().sorted())
  colony.pass_time(0.04)
  for cell in 0..cell_count {
    expect colony.works.earth.tiles[cell] == if warned.has(cell) { Tile.sky } else { before[cell] }
  }

  expect colony.last_strike?.storm.day() == colony.weather.day()
  expect colony.last_strike?.fallen.sorted() == warned
  warned
}

fn has_draft(colony: Colony) -> Bool {
  colony.air.pockets.any(pocket => colony.air.draft_at(pocket.cell) > 0)
}

const corner: Cell = spot(0, 4)

fn with_first_loop() -> Colony {
  var colony = mounds.founding()
  colony.plan_drawing(mounds.first_loop)
  run_until(edit colony, 2, 0.0)
  expect ledger(colony) == [36, 36, 0, 0]
  colony
}

test "the first loop loses a top corner to each storm, and draws again once it's rebuilt" {
  var colony = with_first_loop()
  expect weather_storm(edit colony, 3) == [corner]
  run_until(edit colony, 3, 20.0)
  expect read_cell(colony, corner)
    == Reading { title: "Planned tunnel", facts: ["Waiting for the rain to stop."] }
  expect not has_draft(colony) and ledger(colony) == [36, 34, 0, 2]
  run_until(edit colony, 4, 12.0)
  expect colony.works.plans.is_empty() and has_draft(colony)
  expect weather_storm(edit colony, 6) == [spot(2, 4)]
}

test "a wall beside each top corner saves the first loop" {
  var colony = with_first_loop()
  colony.draw([spot(0, -3), spot(0, -4)], :tunnel)
  colony.draw([spot(-1, 4), spot(3, 4)], :wall)
  for day in [3, 6] {
    expect weather_storm(edit colony, day) == [] and ledger(colony) == [44, 42, 0, 2]
  }
}

test "the player's own plan for a fallen tile stays" {
  var colony = with_first_loop()
  colony.draw([corner], :wall)
  expect weather_storm(edit colony, 3) == [corner]
  run_until(edit colony, 4, 12.0)
  expect colony.works.plans.get(corner) == :wall and holdup_at(colony, corner) == :no_pellets
  expect ledger(colony) == [36, 34, 0, 2]
}

test "a fallen tile isn't rebuilt if it's erased, just before the storm or after it" {
  var colony = with_first_loop()
  is_early = each(true, false)
  run_until(edit colony, 3, 14.98)
  if is_early { colony.draw([corner], :sky) }
  expect weather_storm(edit colony, 3) == [corner]
  if not is_early { colony.draw([corner], :sky) }
  expect colony.works.plans.is_empty()
}

fn post(across: Int) -> List<Cell> { [3, 2, 1].map(level => spot(across, level)) }

test "a post whose foot breaks falls whole, and the one in the lee stands" {
  var colony = mounds.founding()
  colony.draw([spot(0, -3)], :tunnel)
  colony.plan_drawing("#.......#\no.......o\no.......o\n-")
  run_until(edit colony, 2, 12.0)
  expect ledger(colony) == [32, 32, 0, 0]
  expect weather_storm(edit colony, 3) == post(-4)
  expect colony.works.earth.piles[spot(-4, 1)] == 7
  run_until(edit colony, 3, 20.0)
  expect ledger(colony) == [32, 25, 0, 7]
  run_until(edit colony, 5, 12.0)
  expect ledger(colony) == [32, 32, 0, 0]
  expect weather_storm(edit colony, 6) == post(4)
}

test "the heap gives a garden no shelter, but another garden does" {
  var colony = mounds.founding()
  colony.draw([spot(-5, 1), spot(-4, 1)], :garden)
  run_until(edit colony, 2, 12.0)
  expect colony.gardens.crops.size == 4 and ledger(colony) == [28, 24, 0, 4]
  expect weather_storm(edit colony, 3) == [spot(-5, 1)]
  run_until(edit colony, 3, 20.0)
  expect colony.gardens.crops.size == 3 and ledger(colony) == [28, 21, 0, 7]
  run_until(edit colony, 4, 12.0)
  expect colony.gardens.crops.size == 4
  expect weather_storm(edit colony, 6) == []
}

// Ten workers, under a mound that has a quarry to pay for it.
fn founders_under(mound: Str, hours: F64) -> Colony {
  Colony(blueprint.build("{mound}\n-\n#\n#\n{"o".repeat(31)}"), hours: hours)
}

test "a turret loses its side above 5 m, where ten workers can't rebuild it" {
  turret = "{".".repeat(12)}ooo{"\n{".".repeat(12)}o#o".repeat(11)}"
  var colony = founders_under(turret, hours_at(6, 12.0))
  fallen = weather_storm(edit colony, 6)
  expect fallen == [spot(7, 12), spot(7, 11)]
  expect colony.works.earth.loose(spot(7, 10)) == 4
  for cell in fallen { expect holdup_at(colony, cell) == :rain }
  run_until(edit colony, 6, 21.01)
  for cell in fallen { expect holdup_at(colony, cell) == :too_high }
}

test "a storm in the midst of any work loses no pellet or worker, and leaves nothing in the air" (
  seed: Int,
) {
  set_time_limit(120s)
  var colony = founders_under("#", hours_at(each(3, 6), 0.0)), rng = random.new(seed)
  day = colony.weather.day()
  for hour in 1..=14 {
    for _ in 0..2 { scribble(edit colony, edit rng) }
    run_until(edit colony, day, F64(hour) + 0.99)
  }

  before = copy colony
  fallen = let_strike(edit colony)
  earth = colony.works.earth
  expect colony.workers == before.workers and earth.piles.sum() == before.works.earth.piles.sum()
  for cell in 0..cell_count {
    expect colony.works.target(cell) == before.works.target(cell)
    expect earth.piles[cell] == 0 or colony.works.is_workable(cell, colony.reach())
  }

  colony.breathe(0.1)
  for cell in fallen {
    expect not is_underground(cell) and not colony.gardens.crops.has(cell)
    expect Side.all.all(side => colony.air.flow(cell, side) == 0)
  }
}

test "rain stops all building above the ground, but not carrying, planting or work below" {
  var colony = founders_under("#g#", hours_at(3, 15.0))
  above = [spot(-3, 1), spot(-1, 1), spot(1, 1)]
  for i, tile in [Tile.wall, :tunnel, :sky] { colony.draw([above[i]], tile) }
  colony.draw([spot(3, 0)], :tunnel)
  expect standstill(colony) is none

  run_until(edit colony, 3, 20.99)
  expect colony.works.plans.keys().sorted() == above and standstill(colony) == :rain
  expect colony.gardens.crops.size == 1 and colony.works.earth.loose(above[0]) == 3
  run_until(edit colony, 4, 0.0)
  expect colony.works.plans.is_empty()
}

test "pellets that are laid ready in the rain give way to work below, if they're the last" {
  // Three holes give twelve pellets, and three walls leave just enough for one more.
  var colony = Colony(blueprint.build("###\n---\n.o.\n.o.\n.o."), hours: hours_at(3, 15.0))
  (above, below) = (spot(-2, 1), spot(0, 0))
  colony.draw([above], :wall)
  run_until(edit colony, 3, 18.0)
  expect colony.works.earth.loose(above) == 3

  colony.draw([below], :wall)
  run_until(edit colony, 3, 20.99)
  expect colony.works.earth.tiles[below] == :wall
}
