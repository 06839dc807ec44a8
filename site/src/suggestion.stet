// The loop that's suggested for the first goal.
import ./game
import ./rules/blueprint { read_drawing }
import ./rules/earth { Tile }
import ./rules/grid { Cell }
import ./rules/mounds

const first_loop: List<(Cell, Tile)> = read_drawing(mounds.first_loop)

// The part of it that's still to be drawn.
pub live undrawn: List<(Cell, Tile)> = if game.is_visiting or game.colony.goals_met > 0 {
  []
} else {
  first_loop.filter(((cell, tile)) => game.colony.works.target(cell) != tile)
}

pub fn accept() { game.plan_drawing(mounds.first_loop) }
