// Points, colors and shapes that all the painters share. Lengths are in cells.
import browser
import math { tau }
import ../rules/grid { Cell, column_of, row_of, sky_rows }

pub type Pen = CanvasRenderingContext2D

pub const surface = F64(sky_rows)

pub data Point { x: F64 = 0.0, y: F64 = 0.0 }
pub Point is vector

pub fn point(x: F64, y: F64) -> Point { Point { x, y } }
pub fn Point.toward(self, other: Point, share: F64) -> Point { self + (other - self) * share }

// A number from 0 to 1 that looks random, but is the same in every frame.
pub fn noise(seed: Int, salt: Int) -> F64 {
  wave = (F64(seed) * 12.9898 + F64(salt) * 78.233).sin() * 43758.5453
  wave - wave.floor()
}

// An offset of up to `size` each way.
pub fn jitter(seed: Int, salt: Int, size: F64) -> Point {
  point(noise(seed, salt) - 0.5, noise(seed, salt + 100) - 0.5) * (2.0 * size)
}

pub fn corner_of(cell: Cell) -> Point { point(F64(column_of(cell)), F64(row_of(cell))) }
pub fn center_of(cell: Cell) -> Point { corner_of(cell) + point(0.5, 0.5) }

// Tunnels wind through these points, which are a little off center, so that the grid doesn't show.
pub fn heart_of(cell: Cell) -> Point {
  at = center_of(cell)
  at + point((at.y * 1.25 + at.x * 0.9).sin(), (at.x * 1.15 + at.y * 0.7).cos()) * 0.13
}

pub fn doorway(a: Cell, b: Cell) -> Point { heart_of(a).toward(heart_of(b), 0.5) }

// The curve that leads through a cell, from one neighbor to another.
pub data Bend { start: Point, middle: Point, end: Point }

pub fn Bend.new(from: Cell, cell: Cell, to: Cell) -> Bend {
  Bend { start: doorway(from, cell), middle: heart_of(cell), end: doorway(cell, to) }
}

pub fn Bend.at(self, share: F64) -> Point {
  @start.toward(@middle, share).toward(@middle.toward(@end, share), share)
}

pub data Color { red: F64, green: F64, blue: F64 }
pub Color is vector

pub fn rgb(hex: Int) -> Color {
  Color { red: F64(hex >> 16), green: F64((hex >> 8) & 255), blue: F64(hex & 255) }
}

pub fn Color.toward(self, other: Color, share: F64) -> Color {
  self + (other - self) * share.clamp(0.0, 1.0)
}

// Goes from `low` at -1, through `middle` at 0, to `high` at 1.
pub fn ramp(low: Int, middle: Int, high: Int, position: F64) -> Color {
  rgb(middle).toward(rgb(if position < 0.0 { low } else { high }), position.abs())
}

pub fn Color.css(self, opacity: F64 = 1.0) -> Text {
  "rgba({@red.round()},{@green.round()},{@blue.round()},{(opacity * 100.0).round() / 100.0})"
}

// Adds an oval to the pen's path.
pub fn add_oval(pen: Pen, at: Point, half_width: F64, half_height: F64) {
  pen.move_to(at.x + half_width, at.y)
  pen.ellipse(at.x, at.y, half_width, half_height, 0, 0, tau)
}

pub fn add_line(pen: Pen, from: Point, to: Point) {
  pen.move_to(from.x, from.y)
  pen.line_to(to.x, to.y)
}

pub fn oval(pen: Pen, at: Point, half_width: F64, half_height: F64, color: Str) {
  pen.fill_style = color
  pen.begin_path()
  add_oval(pen, at, half_width, half_height)
  pen.fill()
}

pub fn disc(pen: Pen, at: Point, radius: F64, color: Str) { oval(pen, at, radius, radius, color) }

// Strokes the pen's path with rounded ends.
pub fn stroke(pen: Pen, width: F64, color: Str) {
  pen.line_cap = :round
  pen.line_join = :round
  pen.line_width = width
  pen.stroke_style = color
  pen.stroke()
}

pub fn glow(pen: Pen, at: Point, radius: F64, color: Color, opacity: F64) {
  light = pen.create_radial_gradient(at.x, at.y, 0, at.x, at.y, radius)
  light.add_color_stop(0, color.css(opacity))
  light.add_color_stop(1, color.css(0.0))
  pen.fill_style = light
  pen.fill_rect(at.x - radius, at.y - radius, 2.0 * radius, 2.0 * radius)
}

// A ball of earth, lit from the upper left.
pub fn lump(pen: Pen, at: Point, radius: F64, color: Color) {
  disc(pen, at, radius, (color * 0.8).css())
  disc(pen, at - point(0.1, 0.14) * radius, radius * 0.82, color.css())
}
