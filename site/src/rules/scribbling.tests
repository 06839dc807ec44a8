// A player who draws at random, for the tests that need one.
import random { Rng }
import ./colony { Colony }
import ./earth { Tile }
import ./grid { spot }

// Plans or erases a short line near the nest.
pub fn scribble(edit colony: Colony, edit rng: Rng) {
  (across, level, is_upright) = (rng.below(9) - 4, rng.below(8) - 3, rng.chance(0.5))
  cells = List.filled_by(1 + rng.below(5), i => if is_upright {
    spot(across, level + i)
  } else {
    spot(across + i, level)
  })

  colony.draw(cells, [Tile.wall, :tunnel, :tunnel, :garden, :sky][rng.below(5)])
}
