import ../rules/watching { hours_at }

fn gloom_at(day: Int, hour: F64) -> F64 { gloom(Weather { hours: hours_at(day, hour) }) }

test "the gloom gathers through a storm's morning, and has cleared by midnight" {
  expect [7.0, 11.0, 15.0, 21.0, 24.0].map(hour => gloom_at(3, hour)) == [0.0, 0.25, 1.0, 1.0, 0.0]
  expect gloom_at(1, 0.0) == 0.0
}

test "the light never jumps" {
  for minute in 0..7 * 24 * 60 {
    expect gloom_at(1, F64(minute + 1) / 60.0).is_near(gloom_at(1, F64(minute) / 60.0), 0.01)
  }
}

fn height_at(pellet: Int, hour: F64) -> F64 {
  weather = Weather { hours: hours_at(3, hour) }
  -tumble(point(0.0, -9.0), point(0.0, 0.0), pellet, Storm { number: 1 }, weather).y
}

test "a pellet tumbles from its tile, and comes to rest" (pellet: u8) {
  expect height_at(pellet, 15.0).is_near(9.0, 0.3)
  expect 1.0 < height_at(pellet, 15.7) < 7.0
  expect height_at(pellet, 17.0) == 0.0
}
