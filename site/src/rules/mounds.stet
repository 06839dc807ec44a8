// The mounds that come with the page.
import ./blueprint
import ./colony { Colony }

// The founders have dug one chamber, plugged the way in, and piled the rest on top.
const first_chamber = """
  ..#..
  .###.
  -----
  ..#..
  ..#..
  ogogo
  """

// A plan for a first loop, with one thin chimney and one sheltered shaft. It leaves the left garden
// down a dead end, for the player to mend.
pub const first_loop = """
  ..ooo
  .#o#o
  .#o#o
  .#o#o
  -----
  ..o.o
  ..o.o
  """

pub fn founding() -> Colony { Colony(blueprint.build(first_chamber)) }
