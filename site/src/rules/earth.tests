import ./grid { spot }

fn carry(edit earth: Earth, from: Cell, to: Cell) {
  pellet = earth.pick_up(from) else panic("nothing to pick up")
  earth.put_down(pellet, to)
}

test "a wall stands only once three pellets have been carried up to it" {
  (hole, site) = (spot(3, -2), spot(0, 1))
  var earth = Earth()
  earth.dig(hole)
  for _ in 0..3 {
    expect not earth.shape(site, :wall)
    carry(edit earth, hole, site)
  }

  expect earth.shape(site, :wall)
  expect earth.pellets_at(site).map(origin) == [hole, hole, hole]
  expect earth.ledger() == Ledger { dug: 4, built: 3, carried: 0, spare: 1 }
  expect earth.pick_up(site) is none

  // A tunnel through the wall frees one of its pellets.
  expect earth.shape(site, :tunnel)
  expect earth.pick_up(site) is not none
  expect earth.ledger() == Ledger { dug: 4, built: 2, carried: 1, spare: 1 }
}

test "digging a hole twice, or digging the sky, yields nothing more" {
  var earth = Earth()
  for cell in [spot(0, 0), spot(0, 0), spot(0, 1)] { earth.dig(cell) }
  expect earth.ledger() == Ledger { dug: 4, built: 0, carried: 0, spare: 4 }
}

test "a hole can be walled up, but never becomes fresh soil or sky" {
  var earth = Earth()
  earth.dig(spot(0, 0))
  expect not earth.shape(spot(0, 0), :soil)
  expect not earth.shape(spot(0, 0), :sky)
  expect earth.shape(spot(0, 0), :wall)
}

test "a wall costs 3 pellets, and above the ground a tunnel costs 2 and a garden 3" {
  expect [Tile.wall, :tunnel, :garden].map(tile => cost(tile, spot(0, 1))) == [3, 2, 3]
  expect [Tile.wall, :tunnel, :garden].map(tile => cost(tile, spot(0, 0))) == [3, 0, 0]
}
