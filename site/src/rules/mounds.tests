import ./grid { spot }
import ./watching { run_until }

test "the grown mound's shaft sinks by day and rises by night, and it keeps its workers" {
  var colony = grown()
  colony.advance(48.0)
  expect colony.air.flow(spot(0, 3), :down) > 50

  // That afternoon's storm breaks the shaft's loop, so this is the night after.
  colony.advance(72.0)
  expect colony.air.flow(spot(0, 3), :up) > 50
  expect colony.height() == 16 and colony.reach() >= 16
}

test "left alone, the grown mound loses something to each storm, and rebuilds it before the next" {
  set_time_limit(120s)
  var colony = grown()
  run_until(edit colony, 3, 12.0)
  whole = copy colony.works.earth.tiles
  for day in 3..=24 by 3 {
    run_until(edit colony, day, 16.0)
    expect colony.works.earth.tiles != whole
    run_until(edit colony, day + 3, 12.0)
    expect colony.works.plans.is_empty() and colony.works.earth.tiles == whole
  }
}
