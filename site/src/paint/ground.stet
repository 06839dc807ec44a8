// The layers of soil, and the grass on top.
import browser
import ../rules/earth { Pellet, origin }
import ../rules/grid { columns, row_of, sky_rows, soil_rows }
import ./camera { Camera }
import ./shapes { Color, Pen, Point, add_oval, jitter, lump, noise, point, rgb, stroke, surface }

// Each layer is two rows deep. A pellet keeps its layer's color wherever it's carried.
const layers = [0x9c5233, 0xb96c3a, 0xcb9350, 0xd3b184, 0x97807a]
const bedrock = 0x40363a
pub const clay = 0xc4753f

pub fn pellet_color(pellet: Pellet) -> Color {
  layer = layers[(row_of(origin(pellet)) - sky_rows) / 2]
  rgb(layer).toward(rgb(clay), 0.4) * (0.92 + 0.12 * noise(pellet, 7))
}

pub fn paint(pen: Pen, camera: Camera) {
  for i, color in layers { paint_layer(pen, camera, 2 * i, rgb(color) * 0.66) }
  paint_grit(pen, camera, 1, "rgba(30,12,6,0.16)")
  paint_grit(pen, camera, 11, "rgba(255,226,180,0.12)")
  paint_layer(pen, camera, soil_rows, rgb(bedrock) * 0.7)
  paint_rocks(pen, camera)
  paint_roots(pen, camera)
  paint_grass(pen, camera, 20, "#8a8438")
  paint_grass(pen, camera, 30, "#c9b25a")
}

// Fills everything below a wavy line at the given depth.
fn paint_layer(pen: Pen, camera: Camera, depth: Int, color: Color) {
  (first, last) = camera.columns()
  (top, waviness) = (surface + F64(depth), if depth == 0 { 0.025 } else { 0.13 })
  bottom = max(camera.bottom_right().y, top) + 1.0
  pen.fill_style = color.css()
  pen.begin_path()
  pen.move_to(first, bottom)
  for step in 4 * first..=4 * last {
    x = F64(step) / 4.0
    pen.line_to(x, top + waviness * ((x * 0.6 + top).sin() + 0.5 * (x * 1.9 + 2.0 * top).sin()))
  }

  pen.line_to(last, bottom)
  pen.fill()
}

fn paint_grit(pen: Pen, camera: Camera, salt: Int, color: Str) {
  (first, last) = camera.columns()
  pen.fill_style = color
  for column in first..last {
    pen.begin_path()
    for grain in 0..24 {
      seed = column * 24 + grain
      at = point(
        F64(column) + noise(seed, salt),
        surface + 0.15 + F64(soil_rows) * noise(seed, salt + 1),
      )
      size = 0.02 + 0.08 * noise(seed, salt + 2).powi(4)
      add_oval(pen, at, size * 1.4, size)
    }

    pen.fill()
  }
}

// Rock surrounds the grid, to show where the digging has to stop.
fn paint_rocks(pen: Pen, camera: Camera) {
  (first, last) = camera.columns()
  for column in first..last {
    top = if 0 <= column < columns { soil_rows } else { 0 }
    for depth in top..=soil_rows {
      seed = column * 16 + depth
      at = point(F64(column) + 0.5, surface + F64(depth) + 0.6) + jitter(seed, 4, 0.16)
      paint_rock(pen, at, seed)
    }
  }
}

fn paint_rock(pen: Pen, at: Point, seed: Int) {
  pen.fill_style = (rgb(bedrock) * (0.7 + 0.3 * noise(seed, 6))).css()
  pen.begin_path()
  for corner in 0..6 {
    (angle, radius) = (F64(corner) + noise(seed, 5), 0.55 + 0.25 * noise(seed, corner))
    pen.line_to(at.x + 1.1 * radius * angle.cos(), at.y + 0.9 * radius * angle.sin())
  }

  pen.fill()
}

fn paint_roots(pen: Pen, camera: Camera) {
  (first, last) = camera.columns()
  pen.begin_path()
  for root in 2 * first..2 * last {
    (x, length) = (F64(root) / 2.0 + noise(root, 8), 0.2 + 1.1 * noise(root, 9).powi(3))
    bend = jitter(root, 10, 0.4 * length)
    pen.move_to(x, surface + 0.05)
    pen.quadratic_curve_to(x + bend.x, surface + length / 2.0, x + bend.y, surface + length)
  }

  stroke(pen, 0.02, "rgba(226,190,130,0.25)")
}

fn paint_grass(pen: Pen, camera: Camera, salt: Int, color: Str) {
  (first, last) = camera.columns()
  pen.begin_path()
  for tuft in first..last {
    (x, height) = (F64(tuft) + noise(tuft, salt), 0.15 + 0.4 * noise(tuft, salt + 1).powi(2))
    for blade in -3..=3 {
      (lean, length) = (F64(blade) * 0.2 * height, height * (0.6 + 0.6 * noise(tuft, salt + blade)))
      pen.move_to(x + lean * 0.3, surface)
      pen.quadratic_curve_to(x + lean * 0.4, surface - length * 0.7, x + lean, surface - length)
    }
  }

  stroke(pen, 0.028, color)
}
