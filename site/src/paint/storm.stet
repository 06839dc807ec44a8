// A storm's clouds, rain and dust. They all go by the colony's clock, so pausing holds them.
import browser
import ../rules/colony { Strike }
import ../rules/weather { Storm, Weather, hours_of_rain }
import ./camera { Camera }
import ./ground { clay }
import ./shapes {
  Pen, Point, add_line, add_oval, center_of, glow, jitter, noise, point, ramp, rgb, stroke, surface,
}

const hours_to_gather = 8.0
const hours_to_clear = 3.0

// Rain goes this far across for each cell that it falls.
const slant = 0.6

// In cells an hour, each hour.
const gravity = 24.0

// Goes smoothly from 0 to 1, as its argument does.
fn ease(share: F64) -> F64 {
  x = share.clamp(0.0, 1.0)
  x * x * (3.0 - 2.0 * x)
}

// This is negative until the storm strikes.
fn hours_since(storm: Storm, weather: Weather) -> F64 { weather.hours - F64(storm.hours()) }

// This is 1 if the wind blows to the right, and -1 if it blows to the left.
fn wind_of(storm: Storm) -> F64 { F64(-storm.side().dx) }

// The storm that's gathering, or else the one that last passed.
fn in_sight(weather: Weather) -> Storm {
  next = weather.next_storm()
  if hours_since(next, weather) > -hours_to_gather { next } else { next.previous() }
}

// How much of the sky the clouds have come over, and how much they've left again, from 0 to 1.
fn cover(weather: Weather) -> (F64, F64) {
  hours = hours_since(in_sight(weather), weather)
  (ease(1.0 + hours / hours_to_gather), ease((hours - F64(hours_of_rain)) / hours_to_clear))
}

// This is 0 under a clear sky, and 1 in the rain.
pub fn gloom(weather: Weather) -> F64 {
  (come, gone) = cover(weather)
  come * come - gone
}

pub fn paint_clouds(pen: Pen, camera: Camera, weather: Weather) {
  if gloom(weather) <= 0.0 { return }
  (start, end, light) = (camera.top_left(), camera.bottom_right(), weather.daylight())
  overcast = pen.create_linear_gradient(0, start.y, 0, surface)
  overcast.add_color_stop(0, ramp(0x0c1020, 0x2c2a44, 0x38445a, light).css(0.96 * gloom(weather)))
  overcast.add_color_stop(1, ramp(0x252c4a, 0x75586a, 0x84909c, light).css(0.88 * gloom(weather)))
  pen.fill_style = overcast
  pen.fill_rect(start.x, start.y, end.x - start.x, surface + 0.5 - start.y)

  for bank in reverse 0..3 {
    pen.fill_style = (ramp(0x151a2a, 0x2a2434, 0x2c323e, light) * (1.0 + 0.3 * F64(bank))).css(0.85)
    paint_bank(pen, camera, weather, bank)
  }
}

// A bank of cloud is longer than the picture is wide, and slides across it with the wind.
fn paint_bank(pen: Pen, camera: Camera, weather: Weather, bank: Int) {
  (storm, top) = (in_sight(weather), camera.top_left().y)
  (width, height) = (camera.size.x / camera.scale, surface - top)
  (come, gone) = cover(weather)
  drift = (0.01 + 0.006 * F64(2 - bank)) * (hours_since(storm, weather) + hours_to_gather)
  front = 1.25 * come + 1.5 * gone + drift - 0.7
  pen.begin_path()
  for puff in 0..30 {
    across = wind_of(storm) * (front - 0.05 * (F64(puff) + noise(puff, bank)))
    down = 0.1 * F64(bank) + 0.09 * noise(puff, bank + 3)
    size = 0.06 + 0.06 * noise(puff, bank + 6)
    add_oval(
      pen,
      point(camera.center.x + across * width, top + down * height),
      size * width,
      size * height,
    )
  }

  pen.fill()
}

// The rain is painted behind the mound, so that it never hides a tunnel or a wisp.
pub fn paint_rain(pen: Pen, camera: Camera, weather: Weather) {
  if not weather.is_raining() { return }
  (storm, start) = (in_sight(weather), camera.top_left())
  (width, height) = (camera.size.x / camera.scale, surface - start.y)
  (hours, way) = (hours_since(storm, weather), point(slant * wind_of(storm), 1.0))
  strength = ease(4.0 * hours) * ease(2.0 * (F64(hours_of_rain) - hours))
  drops = (width * height * camera.scale * camera.scale / 2400.0).to_int_clamped()
  for sheet, nearness in [0.6, 1.0] {
    pen.begin_path()
    for drop in 0..drops {
      fallen = noise(drop, sheet) * height + hours * nearness * 1100.0 / camera.scale
      across = noise(drop, sheet + 2) * width + fallen * way.x
      at = start + point(across.floor_mod(width), fallen.floor_mod(height))
      add_line(pen, at, at - way * (nearness * (12.0 + 12.0 * noise(drop, 4)) / camera.scale))
    }

    stroke(pen, 1.3 * nearness / camera.scale, rgb(0xcfe2f5).css(0.5 * nearness * strength))
  }
}

// Dust and crumbs blow away from each fallen tile.
pub fn paint_dust(pen: Pen, strike: Strike, weather: Weather) {
  age = hours_since(strike.storm, weather)
  if age >= 1.0 { return }
  for cell in strike.fallen {
    for puff in 0..3 {
      blown = point(wind_of(strike.storm) * (1.0 + F64(puff)), -0.4) * age
      at = center_of(cell) + jitter(cell, puff, 0.25 + 0.5 * age) + blown
      glow(pen, at, 0.7 + 0.6 * age, rgb(clay) * 1.15, 0.7 * (1.0 - age).powi(2))
    }

    pen.begin_path()
    for crumb in 0..10 {
      thrown = point(2.0 * wind_of(strike.storm), -3.0) + jitter(cell, crumb + 3, 3.5)
      at = center_of(cell) + (thrown + point(0.0, gravity * age / 2.0)) * age
      if at.y < surface { add_oval(pen, at, 0.08, 0.06) }
    }

    pen.fill_style = (rgb(clay) * 1.25).css(1.0 - age * age)
    pen.fill()
  }
}

// Where a pellet is seen on its way down from a fallen tile. It's tossed up, falls and bounces.
pub fn tumble(from: Point, to: Point, seed: Int, storm: Storm, weather: Weather) -> Point {
  hours_to_fall = (2.0 * ((to.y - from.y).abs() + 1.0 + 2.0 * noise(seed, 1)) / gravity).sqrt()
  share = hours_since(storm, weather) / hours_to_fall
  if share >= 1.0 { return to - point(0.0, 0.25 * hop(3.0 * (share - 1.0))) }
  toss = point(wind_of(storm) * (1.2 * noise(seed, 2) - 0.3), -0.3 - 0.5 * noise(seed, 3))
  (from + jitter(seed, 4, 0.3)).toward(to, share * share) + toss * hop(share)
}

// Rises to 1 and falls back to 0, as its argument goes from 0 to 1.
fn hop(share: F64) -> F64 { max(4.0 * share * (1.0 - share), 0.0) }
