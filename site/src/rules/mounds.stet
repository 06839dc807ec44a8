// The mounds that come with the page.
import ./blueprint
import ./colony { Colony }
import ./gardens { Gardens }

// The founders have dug one chamber, plugged the way in, and piled the rest on top.
const first_chamber = """
  ..#..
  .###.
  -----
  ..#..
  ..#..
  ogogo
  """

// A plan for a first loop, with one thin chimney and one sheltered shaft. It leaves the left garden
// down a dead end, for the player to mend.
pub const first_loop = """
  ..ooo
  .#o#o
  .#o#o
  .#o#o
  -----
  ..o.o
  ..o.o
  """

// A grown mound, with several loops and a few dead ends.
const old_mound = """
  ............#..........
  ...........ooo.........
  ..........#o#o.........
  ..........#o#o.........
  .........ooo#o.........
  .........o#o#oo........
  .........o#o##o...#....
  ........oo#o##o..ooo...
  ........o##o##o.#o#o...
  ........o##o##o.#o#o...
  .......oo##o##o.#o#o...
  .......o###o##o.#o#o...
  .......o###o##o##o#oo..
  ......oo###o##o##o##o..
  ......o####o##o##o##o..
  ......o####o##o##o##o..
  -----------------------
  ......o....o..o..o..o..
  ...oooo....o..o..o..o..
  ...o..oggoooggo..oggo..
  gooo.......o..o..o..o..
  ...oggooggoo..o..o..ooo
  ...o.......oggo..o....o
  .goo.......o..o..oggogo
  ...ooggoggoo..ooo..o...
  .....o.....o....o..oog.
  ..oooo.....ooggoo......
  """

pub fn founding() -> Colony { Colony(blueprint.build(first_chamber)) }

// The old mound in the middle of a morning, with its gardens as its air has left them.
pub fn grown() -> Colony {
  var colony = Colony(blueprint.build(old_mound))
  chambers = blueprint.read_drawing(old_mound).filter(((_, tile)) => tile == :garden)
  colony.gardens = Gardens(Map.of(chambers, ((cell, _)) => (cell, 0.5)))
  colony.weather.hours = 9.0
  for _ in 0..120 { colony.breathe(0.5) }
  while colony.workers.size < colony.workers_fed() { colony.hatch_anywhere() }

  colony
}
