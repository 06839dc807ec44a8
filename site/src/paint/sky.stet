// The sky and the distant savanna.
import browser
import math { pi }
import ../rules/weather { Weather }
import ./camera { Camera }
import ./shapes {
  Color, Pen, Point, add_line, add_oval, disc, glow, noise, point, ramp, rgb, stroke, surface,
}
import ./storm

pub fn paint(pen: Pen, camera: Camera, weather: Weather) {
  (start, end, light) = (camera.top_left(), camera.bottom_right(), weather.daylight())
  horizon = ramp(0x2c3566, 0xff9d5c, 0xfbe9c6, light)
  sky = pen.create_linear_gradient(0, start.y, 0, surface)
  sky.add_color_stop(0, ramp(0x080c26, 0x3f4486, 0x4f9fd8, light).css())
  sky.add_color_stop(0.6, ramp(0x151c48, 0xc56f86, 0xa5d2e8, light).css())
  sky.add_color_stop(1, horizon.css())
  pen.fill_style = sky
  pen.fill_rect(start.x, start.y, end.x - start.x, surface + 0.5 - start.y)

  if light < 0.0 { paint_stars(pen, camera, weather) }
  paint_sun(pen, orbit(camera, weather.sun_angle()), 30.0 / camera.scale, light)
  paint_moon(pen, orbit(camera, weather.sun_angle() + pi), 22.0 / camera.scale)
  paint_clouds(pen, camera, weather)
  storm.paint_clouds(pen, camera, weather)

  land = ramp(0x0d1230, 0x4a2c48, 0x7d8a55, light)
  shade = 1.0 - 0.5 * storm.gloom(weather)
  paint_ridge(pen, camera, 1.5, horizon.toward(land, 0.3) * shade)
  for i, x in [-3.0, 5.5, 11.6, 27.2, 34.0, 43.0] {
    paint_acacia(
      pen,
      point(x, surface - 0.3),
      1.7 + 1.1 * noise(i, 3),
      horizon.toward(land, 0.7) * shade,
    )
  }

  paint_ridge(pen, camera, 0.6, horizon.toward(land, 0.6) * shade)
  storm.paint_rain(pen, camera, weather)
}

fn orbit(camera: Camera, angle: F64) -> Point {
  half_width = 0.42 * camera.size.x / camera.scale
  height = 0.86 * (surface - camera.top_left().y)
  point(camera.center.x - half_width * angle.cos(), surface - height * angle.sin())
}

fn paint_sun(pen: Pen, at: Point, radius: F64, light: F64) {
  color = rgb(0xffb45e).toward(rgb(0xfff8dc), light)
  glow(pen, at, radius * 6.0, color, 0.55)
  disc(pen, at, radius, color.css())
}

fn paint_moon(pen: Pen, at: Point, radius: F64) {
  glow(pen, at, radius * 4.5, rgb(0xb9c8ff), 0.3)
  disc(pen, at, radius, "#eef1fb")
  disc(pen, at + point(-0.3, -0.25) * radius, radius * 0.26, "#d3d9ec")
  disc(pen, at + point(0.35, 0.1) * radius, radius * 0.18, "#d3d9ec")
  disc(pen, at + point(-0.1, 0.5) * radius, radius * 0.13, "#d3d9ec")
}

fn paint_stars(pen: Pen, camera: Camera, weather: Weather) {
  (start, end) = (camera.top_left(), camera.bottom_right())
  for star in 0..90 {
    at = start + point((end.x - start.x) * noise(star, 1), (surface - start.y) * noise(star, 2))
    twinkle = 0.65 + 0.35 * (weather.hour() * pi + F64(star)).sin()
    disc(
      pen,
      at,
      (0.5 + noise(star, 3)) / camera.scale,
      rgb(0xffffff).css(-weather.daylight() * twinkle),
    )
  }
}

fn paint_clouds(pen: Pen, camera: Camera, weather: Weather) {
  (start, end) = (camera.top_left(), camera.bottom_right())
  pen.fill_style = ramp(0x2a3360, 0xffb79a, 0xffffff, weather.daylight()).css(0.4)
  pen.begin_path()
  for cloud in 0..4 {
    drift = (F64(cloud) * 0.37 + weather.hours * (0.004 + 0.004 * noise(cloud, 4))).floor_mod(1.5)
    at = start
      + point((end.x - start.x) * (drift - 0.25), (surface - start.y) * (0.2 + 0.12 * F64(cloud)))
    size = (end.x - start.x) * (0.05 + 0.04 * noise(cloud, 5))
    add_oval(pen, at, size * 1.3, size * 0.13)
    add_oval(pen, at + point(-0.3, -0.13) * size, size * 0.55, size * 0.2)
    add_oval(pen, at + point(0.35, -0.09) * size, size * 0.5, size * 0.14)
  }

  pen.fill()
}

fn paint_ridge(pen: Pen, camera: Camera, height: F64, color: Color) {
  (first, last) = camera.columns()
  pen.fill_style = color.css()
  pen.begin_path()
  pen.move_to(first, surface + 0.5)
  for step in 2 * first..=2 * last {
    x = F64(step) / 2.0
    swell = 0.35 * (x * 0.31 + height * 5.0).sin() + 0.14 * (x * 0.83 + height).sin()
    pen.line_to(x, surface - height * (1.0 + swell))
  }

  pen.line_to(last, surface + 0.5)
  pen.fill()
}

fn paint_acacia(pen: Pen, foot: Point, size: F64, color: Color) {
  fork = foot + point(0.04, -0.5) * size
  crowns =
    [point(-0.42, -0.9), point(0.02, -1.04), point(0.44, -0.93)].map(tip => foot + tip * size)
  pen.begin_path()
  add_line(pen, foot, fork)
  for crown in crowns { add_line(pen, fork, crown) }
  stroke(pen, 0.04 * size, color.css())

  pen.fill_style = color.css()
  pen.begin_path()
  for crown in crowns { add_oval(pen, crown, 0.4 * size, 0.085 * size) }
  pen.fill()
}
