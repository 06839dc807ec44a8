// The colony that's on show.
import ./paint/wisps { Wisps }
import ./rules/mounds

pub var colony = mounds.grown()
pub var wisps = Wisps()

pub fn advance(seconds: F64) {
  @colony.advance(seconds)
  @wisps.advance(seconds, @colony.air)
}
