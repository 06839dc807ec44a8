// The body of the mound. Its square tiles are painted as overlapping lumps, which blend into
// turrets.
import browser
import math { tau }
import ../rules/earth { Earth, Tile, cost }
import ../rules/grid {
  Cell, Side, cell_count, first_underground, is_underground, level_of, neighbor,
}
import ./ground { clay, pellet_color }
import ./shapes {
  Pen, Point, add_line, center_of, heart_of, jitter, lump, noise, point, rgb, stroke,
}

const cut_clay = "#9d5a32"

fn is_solid(tiles: [Tile], cell: Cell, side: Side) -> Bool {
  neighbor(cell, side).map(next => tiles[next] != :sky) else false
}

pub fn paint(pen: Pen, earth: Earth) {
  tiles = earth.tiles
  for cell in 0..first_underground {
    if tiles[cell].is_made() {
      paint_crust(pen, tiles, cell)
    } else {
      paint_buttresses(pen, tiles, cell)
    }
  }

  paint_cut_face(pen, tiles)
  paint_wall_pellets(pen, earth)
}

fn knob(pen: Pen, at: Point, radius: F64, seed: Int) {
  size = radius * (0.75 + 0.5 * noise(seed, 1))
  lump(pen, at + jitter(seed, 2, 0.05), size, rgb(clay) * (0.92 + 0.16 * noise(seed, 3)))
}

// Knobs cover each face that meets the sky, and a spire stands on top.
fn paint_crust(pen: Pen, tiles: [Tile], cell: Cell) {
  if not is_solid(tiles, cell, :up) { paint_spire(pen, cell) }
  for side in Side.all {
    if is_solid(tiles, cell, side) { continue }
    (outward, along) =
      (point(F64(side.dx), F64(side.dy)), point(F64(side.dy).abs(), F64(side.dx).abs()))
    for i in 0..4 {
      at = heart_of(cell) + outward * 0.35 + along * (0.25 * F64(i) - 0.375)
      knob(pen, at, 0.27, cell * 16 + Int(side) * 4 + i)
    }
  }
}

fn paint_spire(pen: Pen, cell: Cell) {
  base = heart_of(cell) - point(0.0, 0.25)
  tip = base + point(0.3 * noise(cell, 4) - 0.15, -0.4 - 0.75 * noise(cell, 5))
  for i in reverse 0..8 {
    share = F64(i) / 7.0
    knob(pen, base.toward(tip, share), 0.48 - 0.33 * share, cell * 8 + i)
  }
}

// A slope of knobs fills each corner between a floor and a wall.
fn paint_buttresses(pen: Pen, tiles: [Tile], cell: Cell) {
  if not is_solid(tiles, cell, :down) { return }
  for side in [Side.left, :right] {
    if not is_solid(tiles, cell, side) { continue }
    knob(pen, center_of(cell) + point(0.52 * F64(side.dx), 0.14), 0.38, cell)
    for i, (across, down) in [
      (0.5, -0.3), (0.4, -0.02), (0.28, 0.22), (0.5, 0.3), (0.04, 0.36), (0.3, 0.36),
    ] {
      knob(pen, center_of(cell) + point(across * F64(side.dx), down), 0.2, cell * 6 + i)
    }
  }
}

fn paint_cut_face(pen: Pen, tiles: [Tile]) {
  pen.begin_path()
  for cell in 0..cell_count {
    if not is_masonry(tiles, cell) { continue }
    add_line(pen, heart_of(cell), center_of(cell))
    for side in [Side.right, :down] {
      next = neighbor(cell, side) else continue
      if is_masonry(tiles, next) { add_line(pen, heart_of(cell), heart_of(next)) }
    }
  }

  stroke(pen, 0.88, cut_clay)

  // That leaves a gap at each corner where four cells meet.
  pen.fill_style = cut_clay
  for cell in 0..first_underground {
    right = neighbor(cell, :right) else continue
    if [cell, right].all(upper => tiles[upper].is_made() and is_solid(tiles, upper, :down)) {
      at = center_of(cell)
      pen.fill_rect(at.x, at.y, 1.02, if level_of(cell) == 1 { 0.56 } else { 1.0 })
    }
  }
}

fn is_masonry(tiles: [Tile], cell: Cell) -> Bool {
  if is_underground(cell) { tiles[cell] == :wall } else { tiles[cell].is_made() }
}

// Each wall shows the very pellets that it's made of.
fn paint_wall_pellets(pen: Pen, earth: Earth) {
  var painted = List.filled(cell_count, 0)
  for pellet, place in earth.places {
    :at(cell) = place else continue
    if earth.tiles[cell] != :wall { continue }

    // Any more than the wall's cost are lying loose on it.
    built_in = cost(:wall, cell)
    if painted[cell] == built_in { continue }
    angle = tau * (noise(cell, 6) + F64(painted[cell]) / F64(built_in))
    lump(
      pen,
      center_of(cell) + point(angle.cos(), angle.sin()) * 0.29,
      0.25 + 0.09 * noise(pellet, 1),
      pellet_color(pellet),
    )
    painted[cell] += 1
  }
}
