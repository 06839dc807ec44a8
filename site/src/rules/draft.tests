import random
import ./blueprint
import ./grid { spot }

// Two loops share their middle shaft, and a branching dead end leaves on the right.
const tunnels = """
  ---------
  ooooo..o.
  o.o.oooo.
  ooooo..oo
  """

fn random_draft(seed: Int) -> Draft {
  var rng = random.new(seed)
  swirls = List.filled_by(corner_count, _ => i32(rng.between(-1000, 1000)))
  Draft { maze: Maze(blueprint.build(tunnels).tiles), swirls }
}

test "each loop has a pillar of its own, and all the rest is one more" {
  expect Set.of(random_draft(0).maze.pillars).size == 3
}

test "whatever the swirls, air goes round the loops and stays out of the dead end" {
  draft = random_draft(each(0..5))
  junction = spot(-2, 0)
  expect draft.entering(junction) > 0 and draft.entering(junction) == draft.leaving(junction)
  expect draft.flow(spot(-4, -1), :up) == draft.flow(spot(-3, 0), :right)
  for cell in [spot(1, -1), spot(3, -1), spot(3, 0), spot(4, -2)] {
    expect draft.entering(cell) == 0
  }
}
