// The colony that's on show.
import ./rules/mounds

pub var colony = mounds.grown()

pub fn advance(seconds: F64) { @colony.advance(seconds) }
