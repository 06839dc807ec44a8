// The colony that's on show.
import ./paint/wisps { Wisps }
import ./rules/earth { Tile }
import ./rules/grid { Cell }
import ./rules/mounds

pub var colony = mounds.founding()
pub var wisps = Wisps()

pub fn advance(seconds: F64) {
  @colony.advance(seconds)
  @wisps.advance(seconds, @colony.air)
}

// Asks for a tile at each of some cells. Asking for sky erases them.
pub fn plan(cells: [Cell], tile: Tile) {
  if tile == :sky {
    @colony.works.erase(cells)
  } else {
    for cell in cells { @colony.works.plan(cell, tile) }
  }
}
