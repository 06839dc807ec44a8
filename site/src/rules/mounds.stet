// The mounds that come with the page.
import ./blueprint
import ./colony { Colony }

// The founders have dug one chamber, plugged the way in, and piled the rest on top.
const first_chamber = """
  ..#..
  .###.
  -----
  ..#..
  ..#..
  ogogo
  """

// A plan for a first loop, with one thin chimney and one sheltered shaft. It leaves the left garden
// down a dead end, for the player to mend.
pub const first_loop = """
  ..ooo
  .#o#o
  .#o#o
  .#o#o
  -----
  ..o.o
  ..o.o
  """

// A grown mound, with several loops and a few dead ends.
const old_mound = """
  ............#..........
  ...........ooo.........
  ..........#o#o.........
  ..........#o#o.........
  .........ooo#o.........
  .........o#o#oo........
  .........o#o##o...#....
  ........oo#o##o..ooo...
  ........o##o##o.#o#o...
  ........o##o##o.#o#o...
  .......oo##o##o.#o#o...
  .......o###o##o.#o#o...
  .......o###o##o##o#oo..
  ......oo###o##o##o##o..
  ......o####o##o##o##o..
  ......o####o##o##o##o..
  -----------------------
  ......o....o..o..o..o..
  ...oooo....o..o..o..o..
  ...o..oggoooggo..oggo..
  gooo.......o..o..o..o..
  ...oggooggoo..o..o..ooo
  ...o.......oggo..o....o
  .goo.......o..o..oggogo
  ...ooggoggoo..ooo..o...
  .....o.....o....o..oog.
  ..oooo.....ooggoo......
  """

// Its workers are busy with a third turret, which will air one of those dead ends.
const new_turret = """
  .#.........................
  ooo........................
  o#o........................
  o#o#.......................
  o#o#.......................
  o#o#.......................
  ---------------------------
  o.o........................
  o.o........................
  o.o........................
  og.........................
  """

const old_mound_workers = 60

pub fn founding() -> Colony { Colony(blueprint.build(first_chamber)) }

// The old mound, after a day and a night in which its air and its gardens have settled.
pub fn grown() -> Colony {
  chambers = blueprint.read_drawing(old_mound).filter(((_, tile)) => tile == :garden)
  crops = Map.of(chambers, ((cell, _)) => (cell, 0.5))
  var colony = Colony(blueprint.build(old_mound), worker_count: old_mound_workers, crops: crops)
  for _ in 0..260 {
    colony.pass_time(0.2)
    colony.breathe(0.2)
  }

  colony.plan_drawing(new_turret)
  colony
}
