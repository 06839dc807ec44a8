// What's drawn over the picture for the player: plans, warnings, the cursor and the workers' reach.
import browser
import ../rules/earth { Earth, Tile, origin }
import ../rules/grid { Cell, Side, meters, neighbor, sky_rows }
import ./camera { Camera }
import ./shapes { Pen, add_line, add_oval, center_of, corner_of, heart_of, point, stroke, surface }

table chalk_for(tile: Tile) -> Str {
  :tunnel       => "#ffffff"
  :garden       => "#c4f582"
  :wall         => "#ffb866"
  :sky or :soil => "#ff6b6b"
}

pub fn paint_plans(pen: Pen, plans: Map<Cell, Tile>, opacity: F64) {
  pen.global_alpha = opacity
  paint_joins(pen, plans)
  for cell, tile in plans {
    pen.begin_path()
    add_symbol(pen, cell, tile)
    pen.fill_style = "rgba(34,17,15,0.45)"
    pen.fill()
    stroke(pen, 0.11, "rgba(34,17,15,0.45)")
    stroke(pen, 0.055, chalk_for(tile))
  }

  pen.global_alpha = 1
}

// A band runs along the planned tunnels, so that a gap in them is easy to see.
fn paint_joins(pen: Pen, plans: Map<Cell, Tile>) {
  pen.begin_path()
  for cell, tile in plans {
    for side in [Side.right, :down] {
      next = neighbor(cell, side) else continue
      if tile.is_hollow() and plans.get(next)?.is_hollow() == true {
        add_line(pen, center_of(cell), center_of(next))
      }
    }
  }

  stroke(pen, 0.5, "rgba(34,17,15,0.3)")
}

fn add_symbol(pen: Pen, cell: Cell, tile: Tile) {
  at = center_of(cell)
  match tile {
    :tunnel => add_oval(pen, at, 0.18, 0.18)
    :garden => add_oval(pen, at, 0.4, 0.36)
    :wall => pen.round_rect(at.x - 0.34, at.y - 0.34, 0.68, 0.68, 0.14)
    :sky | :soil => {
      for arm in [point(0.26, 0.26), point(0.26, -0.26)] { add_line(pen, at - arm, at + arm) }
    }
  }
}

// A striped border and a triangle, which no plan has. They leave the middle of the tile in view.
pub fn paint_warning(pen: Pen, cell: Cell) {
  (at, yellow, black) = (corner_of(cell), "#ffe14a", "#1c1311")
  pen.save()
  pen.begin_path()
  pen.rect(at.x + 0.05, at.y + 0.05, 0.9, 0.9)
  stroke(pen, 0.14, black)
  pen.set_line_dash([0.09, 0.21])
  stroke(pen, 0.09, yellow)
  pen.restore()

  pen.begin_path()
  for tip in [point(0.26, -0.08), point(0.57, 0.46), point(-0.05, 0.46)] {
    pen.line_to(at.x + tip.x, at.y + tip.y)
  }

  pen.close_path()
  stroke(pen, 0.08, black)
  pen.fill_style = yellow
  pen.fill()

  pen.begin_path()
  add_line(pen, at + point(0.26, 0.12), at + point(0.26, 0.25))
  add_line(pen, at + point(0.26, 0.37), at + point(0.26, 0.375))
  stroke(pen, 0.07, black)
}

pub fn paint_cursor(pen: Pen, cell: Cell, tile: Tile) {
  at = corner_of(cell)
  pen.begin_path()
  pen.round_rect(at.x, at.y, 1, 1, 0.2)
  stroke(pen, 0.1, "rgba(34,17,15,0.4)")
  stroke(pen, 0.05, chalk_for(tile))
}

// Traces a wall's pellets back to the holes that they came from.
pub fn paint_origins(pen: Pen, earth: Earth, cell: Cell) {
  if earth.tiles[cell] != :wall { return }
  pen.begin_path()
  for pellet in earth.pellets_at(cell) {
    hole = heart_of(origin(pellet))
    add_line(pen, center_of(cell), hole)
    add_oval(pen, hole, 0.42, 0.42)
  }

  stroke(pen, 0.04, "rgba(255,233,196,0.8)")
}

pub fn paint_reach(pen: Pen, camera: Camera, reach: Int, workers: Int) {
  (left, right, y) = (camera.top_left().x, camera.bottom_right().x, surface - F64(reach))
  pixel = 1.0 / camera.scale
  pen.save()
  pen.set_line_dash([5.0 * pixel, 7.0 * pixel])
  pen.begin_path()
  add_line(pen, point(left, y), point(right, y))
  stroke(pen, 1.5 * pixel, "rgba(255,255,255,0.65)")

  label = if reach == sky_rows {
    "Full height, {meters(reach)}"
  } else {
    "{workers} workers reach {meters(reach)}"
  }

  pen.translate(left, y)
  pen.scale(pixel, pixel)
  pen.font = "600 12px system-ui, sans-serif"
  pen.begin_path()
  pen.round_rect(12, -11, pen.measure_text(label).width + 20.0, 22, 11)
  pen.fill_style = "#2b1c18"
  pen.fill()
  pen.fill_style = "#f7e9d4"
  pen.fill_text(label, 22, 4)
  pen.restore()
}
