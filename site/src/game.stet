// The colony that's on show.
import ./paint/wisps { Wisps }
import ./rules/earth { Tile }
import ./rules/grid { Cell }
import ./rules/mounds

pub var colony = mounds.founding()
pub var wisps = Wisps()

pub var is_paused = false
pub var is_fast = false

pub fn toggle_pause() { @is_paused = not @is_paused }
pub fn toggle_fast() { @is_fast = not @is_fast }

pub fn advance(seconds: F64) {
  if @is_paused { return }
  @colony.advance(if @is_fast { 3.0 * seconds } else { seconds })

  // The wisps keep their own pace, since they'd be a blur at triple speed.
  @wisps.advance(seconds, @colony.air)
}

// Asks for a tile at each of some cells. Asking for sky erases them.
pub fn plan(cells: [Cell], tile: Tile) {
  if tile == :sky {
    @colony.works.erase(cells)
  } else {
    for cell in cells { @colony.works.plan(cell, tile) }
  }
}
