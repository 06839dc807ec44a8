// A record of the last day's draft, for the chart.
import ./air { Air }
import ./weather { Weather }

pub const samples_per_day = 48

// Each half hour of the day has one sample, which the next day replaces.
pub data Breaths { samples: List<Int> = List.filled(samples_per_day, 0), latest: Int = 0 }

// The draft up the main chimney, which is negative if the air is sinking. That's the chimney whose
// warmth or chill does the most work, so it isn't the top of the shaft that the air comes back by.
fn breath_of(air: Air) -> Int {
  // The chart only says that no chimney is drawing if that's so, and otherwise agrees with the
  // caption of one that is.
  claim (result == 0)
    == every pocket in air.pockets { pocket.exposure.faces <= 0 or air.draft_at(pocket.cell) == 0 }
  claim result == 0 or any pocket in air.pockets {
    pocket.exposure.faces > 0 and air.draft_at(pocket.cell) == result.abs()
  }

  chimneys =
    air.pockets.filter_map(pocket => if pocket.exposure.faces > 0 { pocket.cell } else { none })
  busiest =
    chimneys.max_by(cell => (F64(air.flow(cell, :up)) * air.warmth[cell]).abs()) else return 0
  air.flow(busiest, :up)
}

pub fn Breaths.record(edit self, air: Air, weather: Weather) {
  @latest =
    (weather.hour() / 24.0 * F64(samples_per_day)).floor().to_int_clamped(0, samples_per_day - 1)
  @samples[@latest] = breath_of(air)
}
