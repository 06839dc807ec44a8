// The colony that's on show, and all the ways in which the player can change it.
import widgets/toasts
import ./paint/wisps { Wisps }
import ./rules/blueprint { read_drawing }
import ./rules/colony { Colony }
import ./rules/earth { Tile }
import ./rules/goals { goals }
import ./rules/grid { Cell }
import ./rules/mounds

pub var colony = mounds.grown()
pub var wisps = Wisps()
pub var is_paused = false
pub var is_fast = false

// While the player visits the grown mound, their own colony waits here, if they have one yet.
pub var is_visiting = true
var home: Colony? = none
pub live has_home = @home is not none

const first_loop: List<(Cell, Tile)> = read_drawing(mounds.first_loop)

// The part of the suggested first loop that's still to be drawn.
pub live suggestion: List<(Cell, Tile)> = if @is_visiting or @colony.goals_met > 0 {
  []
} else {
  first_loop.filter(((cell, tile)) => @colony.works.target(cell) != tile)
}

pub fn toggle_pause() { @is_paused = not @is_paused }
pub fn toggle_fast() { @is_fast = not @is_fast }

pub fn advance(seconds: F64) {
  if @is_paused { return }
  @colony.advance(if @is_fast { 3.0 * seconds } else { seconds })

  // The wisps keep their own pace, since they'd be a blur at triple speed.
  @wisps.advance(seconds, @colony.air)
  if not @is_visiting { check_goal() }
}

fn check_goal() {
  goal = goals.get(@colony.goals_met) else return
  if not goal.is_met(@colony) { return }
  @colony.goals_met += 1
  toasts.show("Goal met: {goal.title}", kind: :success)
}

// Asks for a tile at each of some cells. Asking for sky erases them.
pub fn plan(cells: [Cell], tile: Tile) {
  if tile == :sky {
    @colony.works.erase(cells)
  } else {
    for cell in cells { @colony.works.plan(cell, tile) }
  }
}

pub fn accept_suggestion() {
  for (cell, tile) in first_loop { @colony.works.plan(cell, tile) }
}

pub fn visit_grown_mound() {
  if @is_visiting { return }
  @home = @colony
  @is_visiting = true
  show(mounds.grown())
}

pub fn go_home() {
  if not @is_visiting { return }
  @is_visiting = false
  show(@home.take() else mounds.founding())
}

pub fn start_over() { show(mounds.founding()) }

fn show(take next: Colony) {
  @colony = next
  @wisps = Wisps()
  @is_paused = false
}
