// A record of the last day's draft, for the chart.
import ./air { Air }
import ./weather { Weather }

pub const samples_per_day = 48

// Each half hour of the day has one sample, which the next day replaces.
pub data Breaths { samples: List<Int> = List.filled(samples_per_day, 0), latest: Int = 0 }

// The strongest draft up any chimney. It's negative if the air is sinking.
pub fn breath_of(air: Air) -> Int {
  rises = air.pockets.filter_map(pocket => if pocket.exposure.faces > 0 {
    air.flow(pocket.cell, :up)
  } else {
    none
  })

  rises.max_by(rise => rise.abs()) else 0
}

pub fn Breaths.record(edit self, air: Air, weather: Weather) {
  @latest =
    (weather.hour() / 24.0 * F64(samples_per_day)).floor().to_int_clamped(0, samples_per_day - 1)
  @samples[@latest] = breath_of(air)
}
