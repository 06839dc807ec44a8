// Ways to watch a colony, which several files of tests share.
import ./colony { Colony }

// These are the pellets that are dug, built in, carried and spare.
pub fn ledger(colony: Colony) -> List<Int> {
  counts = colony.works.earth.ledger()
  [counts.dug, counts.built, counts.carried, counts.spare]
}

pub fn hours_at(day: Int, hour: F64) -> F64 { F64(day - 1) * 24.0 + hour }

// An hour takes two seconds.
pub fn run_until(edit colony: Colony, day: Int, hour: F64) {
  colony.advance(2.0 * (hours_at(day, hour) - colony.weather.hours))
}
