// A record of the last day's draft, for the chart.
import ./air { Air }
import ./grid { Cell }
import ./weather { Weather }

pub const samples_per_day = 48

// Each half hour of the day has one sample, which the next day replaces.
pub data Breaths { samples: List<Int> = List.filled(samples_per_day, 0), latest: Int = 0 }

// The draft up the main chimney, which is negative if the air is sinking. That's the chimney whose
// warmth or chill does the most work, so it isn't the top of the shaft that the air comes back by.
fn breath_of(air: Air) -> Int {
  // The chart only says that no chimney is drawing if that's so, and otherwise agrees with the
  // caption of one that is.
  claim (result == 0)
    == every pocket in air.pockets { pocket.exposure.faces <= 0 or air.draft_at(pocket.cell) == 0 }
  claim result == 0 or any pocket in air.pockets {
    pocket.exposure.faces > 0 and air.draft_at(pocket.cell) == result.abs()
  }

  drawing =
    air.pockets.filter(pocket => pocket.exposure.faces > 0 and air.draft_at(pocket.cell) != 0)
  busiest = drawing.max_by(pocket => (F64(rise(air, pocket.cell)) * air.warmth[pocket.cell]).abs())
    else return 0
  draft = air.draft_at(busiest.cell)
  if is_sinking(air, busiest.cell) { -draft } else { draft }
}

fn rise(air: Air, cell: Cell) -> Int { air.flow(cell, :up) - air.flow(cell, :down) }

// Air that goes straight across a chimney is on its way down if it's chilled there.
fn is_sinking(air: Air, cell: Cell) -> Bool {
  if rise(air, cell) == 0 { air.warmth[cell] < 0.0 } else { rise(air, cell) < 0 }
}

pub fn Breaths.record(edit self, air: Air, weather: Weather) {
  @latest =
    (weather.hour() / 24.0 * F64(samples_per_day)).floor().to_int_clamped(0, samples_per_day - 1)
  @samples[@latest] = breath_of(air)
}
