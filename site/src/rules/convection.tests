import random
import ./blueprint
import ./earth { Tile }
import ./grid { spot }

// The draft when one cell is `degrees` warmer than the rest.
fn settled(drawing: Str, warm_cell: Cell, degrees: F64) -> Convection {
  var convection = Convection(Maze(blueprint.build(drawing).tiles))
  var warmth = List.filled(cell_count, 0.0)
  warmth[warm_cell] = degrees
  for _ in 0..20 { convection.settle(warmth) }
  convection
}

test "a ring's flow is its lift divided by its length" {
  draft = settled("---\nooo\no.o\nooo", spot(-1, -1), 4.0).draft
  expect draft.flow(spot(-1, -1), :up) == 26 * 4 / 8
  expect draft.flow(spot(1, -1), :down) == 26 * 4 / 8
}

// The air comes back by 2 passages or by 6, which together drag like 1.5. With the warm side's 6,
// that gives 26 * 15 / 7.5 = 52 puffs, split three to one.
test "air splits at a junction, and more takes the shorter way" {
  convection = settled("-----\nooooo\no.o.o\nooooo", spot(-2, -1), 15.0)
  expect Side.all.map(side => convection.draft.flow(spot(0, 0), side)) == [0, 13, 39, -52]
  expect convection.loop_count() == 2
}

test "a room drives no air by itself, even if one side of it is warm" {
  convection = settled("---\noo.\noo.\noo.", spot(-1, -1), 9.0)
  expect convection.loop_count() == 0
  for cell in 0..cell_count { expect convection.draft.entering(cell) == 0 }
}

// The space under an arch is first taken for a pillar, and only then found to be the outside.
test "an arch isn't a loop, and a warm room beside it drives no air" {
  convection = settled("-------\nooo.ooo\no.ooooo\no.o.ooo", spot(3, -1), 9.0)
  expect convection.loop_count() == 0
  for cell in 0..cell_count { expect convection.draft.entering(cell) == 0 }
}

test "a draft spreads over the whole width of a room that it crosses" {
  draft = settled("-----\nooooo\no.ooo\no.ooo\no.ooo\nooooo", spot(-2, -2), 30.0).draft
  lanes = [0, 1, 2].map(across => draft.flow(spot(across, -2), :down))
  expect lanes.all(flow => flow > 10) and lanes.sum() == draft.flow(spot(-2, -2), :up)
}

test "a draft doesn't falter when a tile is dug somewhere else" {
  drawing = "-------\nooooooo\nooooooo\noo.oooo\nooooooo\nooooooo"
  (warm_cell, degrees) = (spot(-2, -2), 30.0)
  before = settled(drawing, warm_cell, degrees)
  var after = before.moved_to(Maze(blueprint.build("{drawing}\no").tiles))
  after.settle(List.filled_by(cell_count, cell => if cell == warm_cell { degrees } else { 0.0 }))
  expect before.draft.entering(warm_cell) > 10
  expect after.draft.entering(warm_cell) == before.draft.entering(warm_cell)
}

// The passage from the top of this loop is the only way into the space inside it.
const moat = """
  -----------
  ooooooooooo
  o....o....o
  o.........o
  o.........o
  o.........o
  o.........o
  o.........o
  o.........o
  o.........o
  ooooooooooo
  """

test "a loop and the tunnels inside it don't stir each other, if no air passes between" (
  seed: Int,
) {
  var rng = random.new(seed), inside = List<Cell>()
  var tiles = List.filled(cell_count, Tile.wall), moated_tiles = blueprint.build(moat).tiles
  for across in -3..=3 {
    for level in -7..=-2 {
      if rng.chance(0.85) { inside.push(spot(across, level)) }
    }
  }

  for cell in inside {
    tiles[cell] = :tunnel
    moated_tiles[cell] = :tunnel
  }

  var alone = Convection(Maze(tiles)), moated = Convection(Maze(moated_tiles))
  var empty_moat = Convection(Maze(blueprint.build(moat).tiles))
  for step in 0..6 {
    // The outer loop is blocked partway through.
    if step == 4 {
      moated_tiles[spot(5, -4)] = :wall
      moated = moated.moved_to(Maze(moated_tiles))
    }

    warmth = List.filled_by(cell_count, _ => 20.0 * rng.float() - 10.0)
    alone.settle(warmth)
    moated.settle(warmth)
    empty_moat.settle(warmth)
    expect moated.draft.entering(spot(-5, -4))
      == if step < 4 { empty_moat.draft.entering(spot(-5, -4)) } else { 0 }
    for cell in inside {
      for side in Side.all {
        expect moated.draft.flow(cell, side) == alone.draft.flow(cell, side)
      }
    }
  }
}
