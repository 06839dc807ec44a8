// Ways to handle the air, which several files of tests share.
import ./air { Air }
import ./colony { Colony }
import ./grid { Cell }
import ./weather { Weather, seconds_per_beat }

// Moves the air on as play does, but over and over through the one beat that's nearest to an hour.
// A beat is a tenth of a second.
pub fn hold_at(edit air: Air, hours: F64, beats: Int) {
  weather = Weather { hours }
  for _ in 0..beats {
    air.warm_between(weather.after(-seconds_per_beat / 2.0), weather.after(seconds_per_beat / 2.0))
    air.freshen(seconds_per_beat)
  }
}

pub fn set_freshness(edit colony: Colony, cell: Cell, share: F64) {
  var snapshot = colony.air.snapshot()
  snapshot.freshness.push((cell, share))
  colony.restore_air(snapshot)
}
