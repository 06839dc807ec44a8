import ./blueprint
import ./mounds

// Three turrets, with a quarry under them.
const cathedral = """
  ..............ooooo..............
  ..............o#o#o..............
  ..............o#o#o..............
  ..............o#o#o..............
  ..............o#o#o..............
  ..............o#o#o..............
  ..............o#o#o..............
  ..............o#o#o..............
  ..............o#o#o..............
  ..............o#o#o..............
  ..............o#o#o..............
  ..............o#o#o..............
  ..............o#o#o..............
  ..............o#o#o..............
  ..ooooo.......ooooo.....ooooo....
  ..o#o#o.......o#o#o.....o#o#o....
  ..o#o#o.......o#o#o.....o#o#o....
  ..o#o#o.......o#o#o.....o#o#o....
  ---------------------------------
  ..g.g.g.......g.g.g.....g.g.g....
  ..g.g.g.......g.g.g.....g.g.g....
  ..ggggg.......ggogg.....ggggg....
  ................o................
  ooooooooooooooooooooooooooooooooo
  ooooooooooooooooooooooooooooooooo
  """

test "the game can be won from its first chamber, with the goals in order" {
  set_time_limit(120s)
  var colony = mounds.founding()
  colony.plan_drawing(cathedral)
  expect not goals.any(goal => goal.is_met(colony))
  for goal in goals {
    while not goal.is_met(colony) {
      colony.advance(1.0)
      expect colony.weather.day() <= 10
    }
  }
}

test "a height only counts if the air moves up there" {
  // The grown mound is 16 tiles high, and the top one is a wall.
  expect goals[4].tally(goals[4].progress(mounds.grown())) == "7.5 m of 9 m"
}

test "a still garden and a blind chimney count for nothing, and unfed workers still count" {
  var colony = Colony(blueprint.build(".o.\n.o.\n---\n.o.\n.o.\n.og"), worker_count: 17)
  colony.advance(5.0)
  expect colony.gardens.crops.size == 1 and colony.height() == 2
  expect goals.map(goal => goal.progress(colony)) == [0, 17, 17, 0, 0, 17]
  expect not goals.any(goal => goal.is_met(colony))
}
