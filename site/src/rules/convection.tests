import ./blueprint
import ./grid { spot }

// The draft when one cell is `degrees` warmer than the rest.
fn settled(drawing: Str, warm_cell: Cell, degrees: F64) -> Convection {
  var convection = Convection(Maze(blueprint.build(drawing).tiles))
  var warmth = List.filled(cell_count, 0.0)
  warmth[warm_cell] = degrees
  for _ in 0..20 { convection.settle(warmth) }
  convection
}

test "a ring's flow is its lift divided by its length" {
  draft = settled("---\nooo\no.o\nooo", spot(-1, -1), 4.0).draft
  expect draft.flow(spot(-1, -1), :up) == 26 * 4 / 8
  expect draft.flow(spot(1, -1), :down) == 26 * 4 / 8
}

// The air comes back by 2 passages or by 6, which together drag like 1.5. With the warm side's 6,
// that gives 26 * 15 / 7.5 = 52 puffs, split three to one.
test "air splits at a junction, and more takes the shorter way" {
  convection = settled("-----\nooooo\no.o.o\nooooo", spot(-2, -1), 15.0)
  expect Side.all.map(side => convection.draft.flow(spot(0, 0), side)) == [0, 13, 39, -52]
  expect convection.loop_count() == 2
}

test "a room drives no air by itself, even if one side of it is warm" {
  convection = settled("---\noo.\noo.\noo.", spot(-1, -1), 9.0)
  expect convection.loop_count() == 0
  for cell in 0..cell_count { expect convection.draft.entering(cell) == 0 }
}

// The space under an arch is first taken for a pillar, and only then found to be the outside.
test "an arch isn't a loop, and a warm room beside it drives no air" {
  convection = settled("-------\nooo.ooo\no.ooooo\no.o.ooo", spot(3, -1), 9.0)
  expect convection.loop_count() == 0
  for cell in 0..cell_count { expect convection.draft.entering(cell) == 0 }
}

test "a draft spreads over the whole width of a room that it crosses" {
  draft = settled("-----\nooooo\no.ooo\no.ooo\no.ooo\nooooo", spot(-2, -2), 30.0).draft
  lanes = [0, 1, 2].map(across => draft.flow(spot(across, -2), :down))
  expect lanes.all(flow => flow > 10) and lanes.sum() == draft.flow(spot(-2, -2), :up)
}

test "a draft doesn't falter when a tile is dug somewhere else" {
  drawing = "-------\nooooooo\nooooooo\noo.oooo\nooooooo\nooooooo"
  (warm_cell, degrees) = (spot(-2, -2), 30.0)
  before = settled(drawing, warm_cell, degrees)
  var after = before.moved_to(Maze(blueprint.build("{drawing}\no").tiles))
  after.settle(List.filled_by(cell_count, cell => if cell == warm_cell { degrees } else { 0.0 }))
  expect before.draft.entering(warm_cell) > 10
  expect after.draft.entering(warm_cell) == before.draft.entering(warm_cell)
}
