// Colored wisps that ride the draft. They show the air, and have no effect on it.
import browser
import math { pi }
import random { Rng }
import ../rules/air { Air }
import ../rules/gardens { good_air, stale_air }
import ../rules/grid { Cell, Side, neighbor }
import ./shapes { Bend, Color, Pen, Point, add_oval, glow, heart_of, noise, point, ramp, stroke }

const wisps_per_cell = 1.3
const lifetime_seconds = 3.5
const tail_points = 8
const draft_that_clears_haze = 6.0

// Stale air is pink, and fresh air is mint green, with yellow between them.
pub fn air_color(freshness: F64) -> Color {
  ramp(
    0xff5c9e,
    0xffd866,
    0x63f5d2,
    (2.0 * freshness - stale_air - good_air) / (good_air - stale_air),
  )
}

type Wisp {
  // The last few cells of its way, ending with the one that it's in, and the one it's heading for.
  trail: List<Cell>,
  // How far it has got through its cell, from 0 to 1.
  progress: F64,
  offset: Point,
  speed: F64 = 0.0,
  age: F64 = 0.0,
}

pub type Wisps { all: List<Wisp> = [], rng: Rng = random.new(2) }

pub fn Wisps.new() -> Wisps { Wisps {} }

pub fn Wisps.advance(edit self, seconds: F64, air: Air) {
  for edit wisp in @all { wisp.advance(seconds, air, edit @rng) }
  @all.retain(wisp => wisp.age < lifetime_seconds)

  for pocket in air.pockets {
    if @rng.float() >= wisps_per_cell * seconds / lifetime_seconds { continue }
    next = downwind(air, pocket.cell, edit @rng) else continue
    offset = point(@rng.float() - 0.5, @rng.float() - 0.5) * 0.32
    @all.push(Wisp { trail: [pocket.cell, pocket.cell, next], progress: @rng.float(), offset })
  }
}

// At a junction, each way out gets its fair share of the wisps.
fn downwind(air: Air, cell: Cell, edit rng: Rng) -> Cell? {
  way = try rng.weighted(Side.all.map(side => F64(max(air.flow(cell, side), 0))))
  neighbor(cell, Side.all[way])
}

fn Wisp.cell(self) -> Cell { @trail[@trail.size - 2] }

fn Wisp.advance(edit self, seconds: F64, air: Air, edit rng: Rng) {
  // The square root keeps a faint draft visible, and a strong one slow enough to follow.
  @speed = 0.42 * F64(air.draft_at(@cell())).sqrt()
  @age += seconds
  @progress += @speed * seconds
  if @speed == 0.0 { @age = lifetime_seconds }

  while @progress >= 1.0 {
    next = downwind(air, @trail[@trail.size - 1], edit rng) else {
      @age = lifetime_seconds
      return
    }

    @progress -= 1.0
    @trail.push(next)
    if @trail.size > 5 { _ = @trail.remove(0) }
  }
}

// Points along its tail, from the head backward.
fn Wisp.tail(self) -> List<Point> {
  bends = List.filled_by(@trail.size - 2, i => Bend(@trail[i], @trail[i + 1], @trail[i + 2]))
  head = F64(bends.size - 1) + @progress
  length = min(0.25 + 0.4 * @speed, head)
  List.filled_by(tail_points, i => {
    along = head - length * F64(i) / F64(tail_points)
    index = along.floor().to_int_clamped(0, bends.size - 1)
    bends[index].at(along - F64(index)) + @offset * (@age * 3.0 - F64(i) * 0.45).cos()
  })
}

// A tile may have fallen from round a wisp, even while this tab was paused and following another.
fn Wisp.is_indoors(self, air: Air) -> Bool {
  @trail.all(cell => air.convection.draft.maze.tiles[cell].is_hollow())
}

pub fn Wisps.paint(self, pen: Pen, air: Air) {
  for wisp in @all {
    if not wisp.is_indoors(air) { continue }
    color = air_color(air.freshness[wisp.cell()]).css()
    strength = min(1.6 * (pi * wisp.age / lifetime_seconds).sin(), 1.0)
    tail = wisp.tail()
    for (count, width, opacity) in [(6, 0.2, 0.14), (tail_points, 0.04, 0.45), (4, 0.07, 0.75)] {
      pen.global_alpha = strength * opacity
      pen.begin_path()
      for at in tail[..count] { pen.line_to(at.x, at.y) }
      stroke(pen, width, color)
    }
  }

  pen.global_alpha = 1
}

// Where there's little draft, the air hangs as a haze with specks in it.
pub fn paint_haze(pen: Pen, air: Air, hours: F64) {
  for pocket in air.pockets {
    stillness = 1.0 - F64(air.draft_at(pocket.cell)) / draft_that_clears_haze
    if stillness <= 0.0 { continue }
    (at, color) = (heart_of(pocket.cell), air_color(air.freshness[pocket.cell]))
    glow(pen, at, 0.6, color, 0.3 * stillness)

    pen.begin_path()
    for speck in 0..3 {
      turn = hours * (0.6 + noise(pocket.cell, speck)) + 40.0 * noise(pocket.cell, speck + 3)
      add_oval(pen, at + point(turn.cos(), (turn * 0.7).sin()) * 0.2, 0.028, 0.028)
    }

    pen.fill_style = color.css(0.8 * stillness)
    pen.fill()
  }
}
