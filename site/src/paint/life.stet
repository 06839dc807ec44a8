// The termites, their fungus, and the pellets that they've yet to build with.
import browser
import math { pi }
import ../rules/colony { Colony }
import ../rules/earth { Pellet, cost }
import ../rules/grid { Cell, cell_count, heap_cell, queen_cell }
import ../rules/worker { Worker }
import ./ground { pellet_color }
import ./shapes {
  Bend, Pen, Point, add_line, add_oval, center_of, disc, glow, heart_of, jitter, lump, noise, oval,
  point, ramp, rgb, stroke,
}
import ./storm

pub fn paint_gardens(pen: Pen, colony: Colony) {
  for cell, health in colony.gardens.crops { paint_fungus(pen, cell, health) }
  paint_queen(pen, colony.weather.hours)
}

// The comb is small and gray in stale air. In fresh air it swells, and sprouts white caps.
fn paint_fungus(pen: Pen, cell: Cell, health: F64) {
  floor = heart_of(cell) + point(0.0, 0.38)
  color = ramp(0x6b5a55, 0xb9a56e, 0xd9e6a3, 2.0 * health - 1.0)
  glow(pen, heart_of(cell), 0.8, rgb(0xd8ffb0), 0.3 * health)
  for i in -1..=1 {
    top = floor + point(F64(i) * 0.27, -0.14 - health * (0.26 + 0.24 * noise(cell, i)))
    pen.begin_path()
    add_line(pen, floor + point(F64(i) * 0.17, 0.0), top)
    stroke(pen, 0.05, color.css())
    oval(
      pen,
      top,
      0.05 + 0.1 * health,
      0.04 + 0.045 * health,
      color.toward(rgb(0xffffff), health).css(),
    )
  }

  for i in [-2, 2, -1, 1, 0] {
    at = floor + point(F64(i) * 0.15, -0.025 * F64(i * i))
    lump(pen, at, 0.08 + 0.04 * health + 0.03 * noise(cell, i + 5), color)
  }
}

fn paint_queen(pen: Pen, hours: F64) {
  at = heart_of(queen_cell) + point(0.0, 0.28)
  for ring in 0..5 {
    swell = 0.2 - 0.012 * F64((ring - 2) * (ring - 2)) + 0.012 * (hours * 6.0 + F64(ring)).sin()
    lump(pen, at + point(0.13 * F64(ring) - 0.36, 0.0), swell, rgb(0xffeccb))
  }

  oval(pen, at + point(0.33, 0.02), 0.09, 0.07, "#b9702e")
  disc(pen, at + point(0.44, 0.0), 0.07, "#df8f38")
  disc(pen, at + point(0.46, -0.02), 0.016, "#22110f")
}

pub fn paint_loose_pellets(pen: Pen, colony: Colony) {
  earth = colony.works.earth
  var seen = List.filled(cell_count, 0)
  for pellet, place in earth.places {
    :at(cell) = place else continue
    index = seen[cell] - cost(earth.tiles[cell], cell)
    seen[cell] += 1
    if index < 0 { continue }
    floor = if earth.tiles[cell].is_hollow() {
      heart_of(cell) + point(0.0, 0.14)
    } else {
      center_of(cell) + point(0.0, 0.42)
    }

    // A large heap is packed more tightly, so that it doesn't hide the mound.
    spacing = if cell == heap_cell { min(0.19, 1.6 / F64(earth.piles[cell]).sqrt()) } else { 0.17 }
    resting_place = floor + place_in_pile(index) * spacing + jitter(pellet, 1, 0.03)
    lump(pen, seen_at(colony, pellet, resting_place), 0.12, pellet_color(pellet))
  }
}

// By the rules a pellet lands at once, but it's shown falling.
fn seen_at(colony: Colony, pellet: Pellet, resting_place: Point) -> Point {
  strike = colony.last_strike else return resting_place
  from = strike.dropped.get(pellet) else return resting_place
  storm.tumble(center_of(from), resting_place, pellet, strike.storm, colony.weather)
}

// A pile grows by one slanting coat of pellets after another.
fn place_in_pile(index: Int) -> Point {
  coat = F64(index).sqrt().floor()
  across = F64(index) - coat * coat - coat
  point(across, (across.abs() - coat) * 0.75)
}

pub fn paint_worker(pen: Pen, worker: Worker, hours: F64) {
  (bend, share) = whereabouts(worker)
  at = bend.at(share) + jitter((worker.pace * 1000.0).round().to_int_clamped(), 0, 0.1)
  heading = bend.at(share + 0.05) - bend.at(share)

  pen.save()
  pen.translate(at.x, at.y + 0.08)
  pen.rotate(heading.y.atan2(heading.x))
  paint_termite(pen, (hours * 40.0 * worker.pace).sin())
  if worker.load is some(pellet) { lump(pen, point(0.27, 0.0), 0.12, pellet_color(pellet)) }
  if worker.is_planter() { paint_tuft(pen, point(0.32, 0.0)) }
  pen.restore()
}

// A dark edge sets the tuft off from a pale termite, or a bright sky.
fn paint_tuft(pen: Pen, at: Point) {
  pen.begin_path()
  add_oval(pen, at, 0.1, 0.1)
  for puff in 0..5 {
    angle = F64(puff) * 0.4 * pi
    add_oval(pen, at + point(angle.cos(), angle.sin()) * 0.11, 0.07, 0.07)
  }

  stroke(pen, 0.04, "rgba(60,28,14,0.6)")
  pen.fill_style = "#ffffff"
  pen.fill()
}

// A worker is drawn from doorway to doorway. At its job, it leans in to the work and back again.
fn whereabouts(worker: Worker) -> (Bend, F64) {
  if worker.route.last() is some(next) {
    return (Bend(worker.came_from, worker.at, next), worker.stride)
  }

  match worker.job {
    :finish(cell) | :plant(cell) =>
      (Bend(worker.came_from, worker.at, cell), 0.85 * (pi * worker.share_of_job_left()).sin())
    else => (Bend(worker.came_from, worker.at, worker.at), 0.0)
  }
}

// A termite at the origin, facing right. `step` swings its legs, from -1 to 1.
fn paint_termite(pen: Pen, step: F64) {
  pen.begin_path()
  for leg in -1..=1 {
    swing = 0.04 * step * (if leg == 0 { -1.0 } else { 1.0 }) + 0.09 * F64(leg)
    add_line(pen, point(0.02 + swing, -0.11), point(0.02 - swing, 0.11))
  }

  add_line(pen, point(0.15, 0.0), point(0.26, -0.08))
  add_line(pen, point(0.15, 0.0), point(0.26, 0.08))
  stroke(pen, 0.018, "#c79a62")

  pen.begin_path()
  add_oval(pen, point(-0.07, 0.0), 0.14, 0.066)
  stroke(pen, 0.03, "rgba(60,28,14,0.6)")
  pen.fill_style = "#fbeed2"
  pen.fill()
  disc(pen, point(0.12, 0.0), 0.062, "#e8963a")
}
