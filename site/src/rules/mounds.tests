import ./grid { spot }

test "the grown mound's shaft sinks by day and rises by night, and it keeps its workers" {
  var colony = grown()
  colony.advance(48.0)
  expect colony.air.flow(spot(0, 3), :down) > 50
  colony.advance(24.0)
  expect colony.air.flow(spot(0, 3), :up) > 50
  expect colony.height() == 16 and colony.reach() >= 16
}
