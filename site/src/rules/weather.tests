import ./blueprint
import ./grid { spot }

const skyline = """
  ..o....
  ..o#...
  o.#o#.g
  -------
  ooooooo
  """

fn exposure_at(across: Int, level: Int) -> Exposure {
  exposure_of(blueprint.build(skyline).tiles, spot(across, level))
}

test "a chimney has a face for each side in the open, and is shaded by anything at its level" {
  expect exposure_at(-1, 3) == Exposure { faces: 3, sees_dawn: true, sees_dusk: true }
  expect exposure_at(-1, 2) == Exposure { faces: 1, sees_dawn: true }
  expect exposure_at(-3, 1) == Exposure { faces: 3, sees_dawn: true }
}

test "a garden, a wall, a sheltered tunnel and a trench are not chimneys" {
  for (across, level) in [(3, 1), (0, 2), (0, 1), (2, 0)] {
    expect exposure_at(across, level) == Exposure {}
  }
}

fn at(day: Int, hour: F64) -> Weather { Weather { hours: F64(day - 1) * 24.0 + hour } }

fn forecast_at(day: Int, hour: F64) -> (Int, Side) {
  storm = at(day, hour).next_storm()
  (storm.day(), storm.side())
}

test forecast_at {
  1, 0.0     => (3, :left)
  3, 14.999  => (3, :left)
  3, 15.0    => (6, :right)
  6, 14.999  => (6, :right)
  6, 15.0    => (9, :left)
  3000, 16.0 => (3003, :left)
}

test "it rains from 15:00 to 21:00 on every third day, after a day's warning" {
  for day in 1..=13 {
    for hour in [0.0, 5.0, 14.999, 15.0, 20.999, 21.0, 23.999] {
      expect at(day, hour).is_raining() == (day % 3 == 0 and 15.0 <= hour < 21.0)
      expect at(day, hour).is_storm_near() == (day % 3 == if hour < 15.0 { 0 } else { 2 })
    }
  }
}
