import ./airing { hold_at }
import ./blueprint
import ./grid { spot }

// A chimney on the left, a sheltered shaft in the middle, and a dead end at the bottom right.
const mound = """
  .ooo#....
  .o#o#....
  .o#o#....
  ---------
  .o.o.....
  .oooooooo
  """

const bare_arch = """
  .ooo.
  .o.o.
  .o.o.
  -----
  .o.o.
  .ooo.
  """

// The air after a long time at one hour, with something breathing in each of the given cells.
fn air_at(drawing: Str, hours: F64, breathers: [Cell] = []) -> Air {
  var air = Air(blueprint.build(drawing).tiles)
  for _ in 0..900 {
    for cell in breathers { air.use_up(cell, 0.01) }
    hold_at(edit air, hours, 1)
  }

  air
}

test "a chimney draws upward by day, and downward by night" {
  (chimney, shaft) = (spot(-3, 2), spot(-1, 1))
  (noon, midnight) = (air_at(mound, 12.0), air_at(mound, 24.0))
  expect noon.warmth[chimney] > 4.0 and midnight.warmth[chimney] < -4.0
  expect noon.warmth[shaft].abs() < 1.0 and midnight.warmth[shaft].abs() < 1.0
  expect noon.flow(chimney, :up) > 10 and midnight.flow(chimney, :down) > 10
}

test "a loop of two bare chimneys turns in the morning, the afternoon and the night" {
  left_leg = spot(-1, 2)
  expect air_at(bare_arch, 9.0).flow(left_leg, :up) > 10
  expect air_at(bare_arch, 15.0).flow(left_leg, :down) > 10
  expect air_at(bare_arch, 24.0).flow(left_leg, :down) > 10
}

test "a garden on the loop is aired, and one down a dead end is not" {
  (on_loop, dead_end) = (spot(-2, -1), spot(3, -1))
  air = air_at(mound, each(12.0, 24.0), breathers: [on_loop, dead_end])
  expect air.percent_fresh(on_loop) > 75
  expect air.percent_fresh(dead_end) < 20 and air.draft_at(dead_end) == 0
}

test "blocking the loop stops the draft at once" {
  var air = air_at(mound, 12.0)
  var tiles = blueprint.build(mound).tiles
  tiles[spot(-2, -1)] = :wall
  air.fit_to(tiles)
  hold_at(edit air, 12.0, 1)
  expect air.pockets.all(pocket => air.draft_at(pocket.cell) == 0)
}

// The room hangs inside the loop, by a door that's one tile wide.
const room_in_a_loop = """
  ooo......
  o#o#.....
  o#o#.....
  o#o#.....
  ---------
  o.ooooooo
  o...o...o
  o.ooooo.o
  o.ooooo.o
  o.ooooo.o
  o.ooooo.o
  o.ooooo.o
  o.......o
  ooooooooo
  """

test "a blind room stays still all day, while the loop around it speeds up and turns round" {
  var air = Air(blueprint.build(room_in_a_loop).tiles), weather = Weather { hours: 12.0 }
  for _ in 0..480 {
    weather = weather.after(0.1)
    hold_at(edit air, weather.hours, 1)
    for across in -2..=2 {
      for level in -6..=-1 { expect air.draft_at(spot(across, level)) == 0 }
    }
  }

  expect air.draft_at(spot(0, 0)) > 10
}

// The wide ring in the middle is sealed in the soil.
const ring_in_a_loop = """
  ooo..........
  o#o#.........
  o#o#.........
  o#o#.........
  -------------
  o.ooooooooooo
  o...........o
  o.ooooooooo.o
  o.ooooooooo.o
  o.oooo.oooo.o
  o.ooooooooo.o
  o.ooooooooo.o
  o.ooooooooo.o
  o...........o
  ooooooooooooo
  """

test "a loop with no way to a chimney stays still all day, inside one that turns" {
  var air = Air(blueprint.build(ring_in_a_loop).tiles), weather = Weather { hours: 12.0 }
  for _ in 0..480 {
    weather = weather.after(0.1)
    hold_at(edit air, weather.hours, 1)
    expect air.draft_at(spot(0, -3)) == 0
  }

  expect air.draft_at(spot(0, 0)) == 9
}

test "an arch of gardens in the open air isn't warmed, vented or turned, as one of tunnels is" {
  (leg, hours) = (spot(-1, 2), each(9.0, 24.0))
  gardens = air_at(".ggg.\n.g.g.\n.g.g.\n-----\n.o.o.\nooooo", hours, breathers: [leg])
  expect gardens.warmth[leg] == 0.0 and gardens.draft_at(leg) == 0
  expect gardens.percent_fresh(leg) < 15

  tunnels = air_at(bare_arch, hours, breathers: [leg])
  expect tunnels.warmth[leg].abs() > 4.0 and tunnels.percent_fresh(leg) > 75
}

test "stale air is carried downwind, and not upwind" {
  (breather, left, right) = (spot(-2, -1), spot(-3, -1), spot(-1, -1))
  (hours, upwind, downwind) = each((12.0, right, left), (24.0, left, right))
  var air = air_at(mound, hours)
  air.freshness[breather] = 0.0
  hold_at(edit air, hours, 1)
  expect air.percent_fresh(upwind) > 95 and air.percent_fresh(downwind) < 90
}

test "a little fresh air spreads through still air, and less seeps in from the soil" {
  var air = Air(blueprint.build("-----\noo..o").tiles)
  air.freshness[spot(-2, 0)] = 1.0
  hold_at(edit air, 12.0, 100)

  // In ten seconds, seepage closes 4% of the gap to fresh air, and mixing a third of the pair's.
  expect [-2, -1, 2].map(across => air.percent_fresh(spot(across, 0))) == [87, 32, 18]
}
