// Puts the whole picture together.
import browser
import ../rules/air { Air }
import ../rules/colony { Colony }
import ../rules/earth { Earth, Tile }
import ../rules/weather { Weather }
import ./camera { Camera }
import ./ground
import ./life
import ./mound
import ./shapes { Pen, glow, heart_of, ramp, rgb, surface }
import ./sky
import ./storm
import ./tunnels
import ./wisps { Wisps, paint_haze }

// The terrain takes thousands of shapes, so it's kept on hidden canvases, and only painted again
// when a tile changes, the camera moves, or the browser has wiped one of them.
pub type Scene {
  screen: Pen,
  terrain: Pen,
  lit_terrain: Pen,
  hollows: Pen,
  camera: Camera = Camera {},
  pixel_ratio: F64 = 1.0,
  tiles: List<Tile> = [],
}

pub fn Scene.on(canvas: HTMLCanvasElement) -> Scene? {
  Scene {
    screen: try canvas.get_context("2d"),
    terrain: try hidden_pen(),
    lit_terrain: try hidden_pen(),
    hollows: try hidden_pen(),
  }
}

var has_wiped_canvas = false

// When the browser's graphics restart, it gives each canvas back blank, in its own time.
fn hidden_pen() -> Pen? {
  canvas = document.create_element("canvas")
  canvas.on_contextrestored(_ => @has_wiped_canvas = true)
  canvas.get_context("2d")
}

fn was_wiped_since_asked() -> Bool { replace(edit @has_wiped_canvas, false) }

// Paints a frame, and returns the pen, which is left ready to draw more in the world's own units.
pub fn Scene.paint(edit self, colony: Colony, wisps: Wisps, camera: Camera) -> Pen {
  earth = colony.works.earth
  pixel_ratio = min(window.device_pixel_ratio, 2.0)
  if was_wiped_since_asked()
      or camera != @camera
      or pixel_ratio != @pixel_ratio
      or earth.tiles != @tiles {
    @camera = camera
    @pixel_ratio = pixel_ratio
    @paint_terrain(earth)
  }

  @light_terrain(colony)
  @wipe(@screen)
  sky.paint(@screen, camera, colony.weather)
  copy_onto(@screen, @lit_terrain)
  copy_onto(@screen, @hollows)
  paint_haze(@screen, colony.air, colony.weather.hours)
  life.paint_gardens(@screen, colony)
  if colony.last_strike is some(strike) { storm.paint_dust(@screen, strike, colony.weather) }
  life.paint_loose_pellets(@screen, colony)
  for worker in colony.workers { life.paint_worker(@screen, worker, colony.weather.hours) }
  wisps.paint(@screen, colony.air)
  @screen
}

fn Scene.paint_terrain(edit self, earth: Earth) {
  @tiles = earth.tiles
  @wipe(@terrain)
  ground.paint(@terrain, @camera)
  mound.paint(@terrain, earth)
  @wipe(@hollows)
  tunnels.paint(@hollows, earth.tiles)
}

fn Scene.light_terrain(self, colony: Colony) {
  pen = @lit_terrain
  @wipe(pen)
  copy_onto(pen, @terrain)

  // This keeps the light from spilling onto the sky.
  pen.global_composite_operation = :source_atop
  paint_darkness(pen, @camera, colony.weather)
  paint_warmth(pen, colony.air)
  pen.global_composite_operation = :source_over
}

fn paint_darkness(pen: Pen, camera: Camera, weather: Weather) {
  (start, end) = (camera.top_left(), camera.bottom_right())
  darkness = max((1.0 - weather.daylight()) / 2.0, 0.4 * storm.gloom(weather))
  color = ramp(0x0d1236, 0x4a1838, 0x4a1838, weather.daylight())
  shade = pen.create_linear_gradient(0, surface - 0.5, 0, surface + 3.0)
  shade.add_color_stop(0, color.css(0.55 * darkness))
  shade.add_color_stop(1, color.css(0.35 * darkness))
  pen.fill_style = shade
  pen.fill_rect(start.x, start.y, end.x - start.x, end.y - start.y)
}

// A chimney glows gold while it's warmer than the soil, and blue while it's cooler.
fn paint_warmth(pen: Pen, air: Air) {
  for pocket in air.pockets {
    if pocket.exposure.faces == 0 { continue }
    warmth = air.warmth[pocket.cell]
    color = rgb(if warmth > 0.0 { 0xffc247 } else { 0x58a6ff })
    glow(pen, heart_of(pocket.cell), 1.05, color, min(warmth.abs() / 11.0, 0.8))
  }
}

// Clears a canvas, fits it to the screen, and points it through the camera.
fn Scene.wipe(self, pen: Pen) {
  width = (@camera.size.x * @pixel_ratio).round().to_int_clamped(1)
  height = (@camera.size.y * @pixel_ratio).round().to_int_clamped(1)
  if pen.canvas.width != width { pen.canvas.width = width }
  if pen.canvas.height != height { pen.canvas.height = height }
  pen.reset_transform()
  pen.clear_rect(0, 0, width, height)

  (scale, start) = (@camera.scale * @pixel_ratio, @camera.top_left())
  pen.set_transform(scale, 0, 0, scale, -start.x * scale, -start.y * scale)
}

fn copy_onto(pen: Pen, layer: Pen) {
  pen.save()
  pen.reset_transform()
  pen.draw_image(layer.canvas, 0, 0)
  pen.restore()
}
