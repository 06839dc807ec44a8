// Which part of the world is on the screen. The camera pulls back as the colony grows.
import ../rules/colony { Colony }
import ../rules/grid { Cell, cell_at, heap_cell, rows }
import ./shapes { Point, center_of, point, surface }

// This much room is left round the mound, to draw in.
const margin = 3.0

// Anything else only has to be seen.
const mark_margin = 1.5

// `size` is the canvas's size and `scale` is a cell's, both in CSS pixels.
pub data Camera { center: Point = Point {}, scale: F64 = 1.0, size: Point = Point {} }

type Frame { left: F64, right: F64, top: F64, bottom: F64 }

fn Frame.take_in(edit self, cell: Cell, room: F64) {
  at = center_of(cell)
  @left = min(@left, at.x - room)
  @right = max(@right, at.x + room)
  @top = min(@top, at.y - room)
  @bottom = max(@bottom, min(at.y + room, F64(rows) + 1.0))
}

// Frames the mound, its heap and its plans, and a cursor if there's one to follow.
pub fn framing(colony: Colony, cursor: Cell?, size: Point) -> Camera {
  left = center_of(heap_cell).x - mark_margin
  top = surface - F64(max(colony.reach(), colony.height())) - margin
  var frame = Frame { left, right: left + 15.0, top, bottom: surface + 6.0 }
  for cell, tile in colony.works.earth.tiles {
    if tile.is_made() { frame.take_in(cell, margin) }
  }

  for cell, _ in colony.works.plans { frame.take_in(cell, mark_margin) }
  if cursor is some(cell) { frame.take_in(cell, mark_margin) }

  scale = min(size.x / (frame.right - frame.left), size.y / (frame.bottom - frame.top))
  Camera { center: point(frame.left + frame.right, frame.top + frame.bottom) / 2.0, scale, size }
}

// Glides toward another framing, or jumps to it if the canvas has changed size. The glide is short,
// since each of its frames repaints the terrain.
pub fn Camera.toward(self, goal: Camera, seconds: F64) -> Camera {
  gap = goal.center - @center
  is_close = gap.x.hypot(gap.y) < 0.04 and (goal.scale - @scale).abs() < 0.15
  if is_close or goal.size != @size { return goal }
  share = min(8.0 * seconds, 1.0)
  Camera { ..self, center: @center + gap * share, scale: @scale + (goal.scale - @scale) * share }
}

pub fn Camera.top_left(self) -> Point { @center - @size / (2.0 * @scale) }
pub fn Camera.bottom_right(self) -> Point { @center + @size / (2.0 * @scale) }

pub fn Camera.point_under(self, pixel: Point) -> Point { @top_left() + pixel / @scale }

pub fn Camera.cell_under(self, pixel: Point) -> Cell? {
  at = @point_under(pixel)
  cell_at(try at.x.floor().to_int(), try at.y.floor().to_int())
}

// The columns that are on the screen, with one to spare on each side. They may be off the grid.
pub fn Camera.columns(self) -> (Int, Int) {
  (@top_left().x.floor().to_int_clamped() - 1, @bottom_right().x.ceil().to_int_clamped() + 1)
}
