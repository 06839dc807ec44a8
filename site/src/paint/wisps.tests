import ../rules/grid { spot }
import ../rules/mounds
import ./shapes { rgb }

test "wisps go the way of the draft, and keep out of dead ends" {
  air = mounds.grown().air
  var wisps = Wisps(), seen_in_shaft = 0
  for _ in 0..200 {
    wisps.advance(0.1, air)
    for wisp in wisps.all {
      expect wisp.cell() != spot(-9, -3)
      if wisp.cell() != spot(0, 3) { continue }
      expect wisp.trail.last() == spot(0, 2)
      seen_in_shaft += 1
    }
  }

  expect seen_in_shaft > 0
}

test "no wisp is shown in a tile that a storm has taken" {
  var colony = mounds.grown(), wisps = Wisps()
  for _ in 0..30 { wisps.advance(0.1, colony.air) }
  colony.advance(60.0)
  fallen = colony.works.plans
  expect wisps.all.any(wisp => fallen.has(wisp.cell()))
  for wisp in wisps.all {
    expect wisp.is_indoors(colony.air) == not wisp.trail.any(cell => fallen.has(cell))
  }
}

test "a stuffy chamber has no wisps" {
  var wisps = Wisps()
  wisps.advance(3.0, mounds.founding().air)
  expect wisps.all.is_empty()
}

test "stale air is pink and fresh air is mint, as the legend shows" {
  expect air_color(0.1) == rgb(0xff5c9e) and air_color(0.9) == rgb(0x63f5d2)
}
