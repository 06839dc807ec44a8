// The time of day, what it does to a chimney, and when the storms come. The sun rises on the left.
import math { pi }
import ./earth { Tile }
import ./grid { Cell, Side, is_underground, level_of, neighbor }

pub const seconds_per_day = 48.0

// Temperatures are in degrees Celsius. Warmth is measured from the deep soil, which never changes.
pub const soil_temperature = 27.0
const daily_swing = 7.0
const direct_sun = 4.0
const night_wind_chill = 3.5

// The air is warmed on a steady beat, and not with each frame, so that the speed of the game and
// the way that its frames fall can't change a draft.
const beats_per_hour = 20.0
pub const seconds_per_beat = seconds_per_day / 24.0 / beats_per_hour

const days_between_storms = 3
const storm_hour = 15
pub const hours_of_rain = 6
const hours_of_warning = 24

// Hours are counted from the midnight before the colony's first day.
pub data Weather { hours: F64 }

pub fn Weather.after(self, seconds: F64) -> Weather {
  Weather { hours: @hours + seconds * 24.0 / seconds_per_day }
}

// The weather at each beat after this moment, up to and including a later one.
pub fn Weather.beats_until(self, later: Weather) -> List<Weather> {
  List.filled_by(later.beat() - @beat(), i => Weather {
    hours: F64(@beat() + 1 + i) / beats_per_hour,
  })
}

fn Weather.beat(self) -> Int { (@hours * beats_per_hour).floor().to_int_clamped() }

pub fn Weather.day(self) -> Int { (@hours / 24.0).floor().to_int_clamped() + 1 }
pub fn Weather.hour(self) -> F64 { @hours.floor_mod(24.0) }

// This is 0 at sunrise, and pi at sunset.
pub fn Weather.sun_angle(self) -> F64 { (@hour() - 6.0) / 12.0 * pi }

// This is 1 for most of the day, and -1 for most of the night.
pub fn Weather.daylight(self) -> F64 { (2.2 * @sun_angle().sin()).clamp(-1.0, 1.0) }

// Storms are numbered from 1.
pub data Storm { number: Int }

pub fn Storm.day(self) -> Int { @number * days_between_storms }

pub fn Storm.side(self) -> Side {
  if @number % 2 == 0 { :right } else { :left }
}

pub fn Storm.previous(self) -> Storm { Storm { number: @number - 1 } }

// When it strikes, by the colony's clock.
pub fn Storm.hours(self) -> Int { (@day() - 1) * 24 + storm_hour }

// Storms go by whole hours, so that no rounding can set them apart from the time that's shown.
fn Weather.whole_hours(self) -> Int { @hours.floor().to_int_clamped() }

// On the stroke of 15:00, that day's storm has already struck.
pub fn Weather.next_storm(self) -> Storm {
  // The first strikes 63 hours in, and they're 72 apart.
  claim 72 * (result.number - 2) <= @whole_hours() - 63 < 72 * (result.number - 1)

  since_first = @whole_hours() - Storm { number: 1 }.hours()
  Storm { number: since_first.floor_div(24 * days_between_storms) + 2 }
}

pub fn Weather.is_storm_near(self) -> Bool {
  @next_storm().hours() - @whole_hours() <= hours_of_warning
}

pub fn Weather.is_raining(self) -> Bool {
  claim result == (2 * 24 + 15 <= @whole_hours().floor_mod(72) < 2 * 24 + 21)

  @whole_hours() - @next_storm().previous().hours() < hours_of_rain
}

// How a tunnel meets the open air. Only a tunnel is thin enough to, and then it's a chimney.
pub data Exposure { faces: Int = 0, sees_dawn: Bool = false, sees_dusk: Bool = false }

pub fn exposure_of(tiles: [Tile], cell: Cell) -> Exposure {
  // A chimney is a tunnel above the ground, with sky or the picture's edge on some side of it.
  claim (result.faces > 0)
    == (tiles[cell] == :tunnel and level_of(cell) >= 1 and any side: Side {
      neighbor(cell, side).map(next => tiles.get(next) == :sky) != false
    })

  if tiles[cell] != :tunnel or is_underground(cell) { return Exposure {} }
  Exposure {
    faces: Side.all.count(side => neighbor(cell, side).map(next => tiles[next] == :sky) else true),
    sees_dawn: sees_horizon(tiles, cell, :left),
    sees_dusk: sees_horizon(tiles, cell, :right),
  }
}

fn sees_horizon(tiles: [Tile], cell: Cell, side: Side) -> Bool {
  next = neighbor(cell, side) else return true
  tiles[next] == :sky and sees_horizon(tiles, next, side)
}

// The warmth that a tunnel would settle at. The night wind blows from the left, so even a loop of
// two bare chimneys has a cooler side after dark.
pub fn Weather.warmth_for(self, exposure: Exposure) -> F64 {
  claim if exposure.faces == 0 { result == 0.0 }

  if exposure.faces == 0 { return 0.0 }
  (day, night) = (max(@daylight(), 0.0), max(-@daylight(), 0.0))
  sun_on_left = (2.0 * @sun_angle().cos()).clamp(-1.0, 1.0)

  var warmth = daily_swing * @daylight() * (if exposure.faces == 1 { 0.8 } else { 1.0 })
  if exposure.sees_dawn {
    warmth += direct_sun * day * max(sun_on_left, 0.0) - night_wind_chill * night
  }

  if exposure.sees_dusk { warmth += direct_sun * day * max(-sun_on_left, 0.0) }
  warmth
}

expect Weather { hours: 9.0 }.beats_until(Weather { hours: 9.1 }).map(beat => beat.hours)
  == [9.05, 9.1]

expect Weather { hours: 9.01 }.beats_until(Weather { hours: 9.04 }).is_empty()
expect Weather { hours: 23.0 }.after(4.0).day() == 2
expect Weather { hours: 12.0 }.warmth_for(Exposure { faces: 2 }) == 7.0
expect Weather { hours: 24.0 }.warmth_for(Exposure { faces: 2 }) == -7.0
expect Weather { hours: 12.0 }.warmth_for(Exposure {}) == 0.0
