import ./airing { hold_at }
import ./blueprint
import ./grid { spot }

test "the breath follows the sunny chimney, and not the shaded one that the air sinks in" {
  var air = Air(blueprint.build("ooo\no.o\no.o\n---\no.o\nooo").tiles)
  hold_at(edit air, each(9.0, 15.0), 100)
  expect breath_of(air) > 10

  // At night the coldest chimney does the work, and its air sinks.
  hold_at(edit air, 24.0, 100)
  expect breath_of(air) < -10
}

test "a chimney that's only one tile high still counts as drawing" {
  var air = Air(blueprint.build("ooo\n---\no.o\nooo").tiles)
  hold_at(edit air, 9.0, 100)
  expect air.draft_at(spot(-1, 1)) > 0
  expect breath_of(air) == air.draft_at(spot(-1, 1))
}

test "a chimney that lies flat draws upward by day and downward by night" {
  var air = Air(blueprint.build("..#.##...\n.#oooo#..\n---------\n..o..o...\nooooooooo").tiles)
  hold_at(edit air, 12.0, 100)
  expect breath_of(air) > 0
  hold_at(edit air, 24.0, 100)
  expect breath_of(air) < 0
}
