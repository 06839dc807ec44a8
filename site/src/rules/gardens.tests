// The first few cells are chambers with the given air. The rest are tunnels with perfect air.
fn chambers(percents: [u8]) -> (List<Tile>, List<F64>) {
  var tiles = List.filled(cell_count, Tile.tunnel), freshness = List.filled(cell_count, 1.0)
  for cell, percent in percents {
    tiles[cell] = :garden
    freshness[cell] = F64(percent) / 100.0
  }

  (tiles, freshness)
}

test "chambers are planted from the freshest to the stalest, even if some tie" {
  (tiles, freshness) = chambers([40, 90, 0, 90, 65])
  var gardens = Gardens()
  while gardens.freshest_empty(tiles, freshness) is some(cell) {
    gardens.plant(cell, tiles, freshness)
  }

  expect gardens.crops.keys() == [1, 3, 4, 0, 2]
}

test "a garden feeds workers according to its air" {
  (tiles, freshness) = chambers([30, 52, 75, 100])
  var gardens = Gardens(Map.of([Cell(0), 1, 2, 3], cell => (cell, 0.5)))
  for _ in 0..60 { gardens.grow(1.0, tiles, freshness) }
  expect gardens.crops.values().map(workers_fed_by) == [0, 2, 4, 4]
  expect gardens.workers_fed() == 10
}

test "a crop is lost when its chamber is made into something else" {
  (tiles, freshness) = chambers([80])
  var gardens = Gardens(Map.of([Cell(0), 1], cell => (cell, 1.0)))
  gardens.grow(0.1, tiles, freshness)
  expect gardens.crops.keys() == [0]
}
