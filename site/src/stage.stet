// The canvas, and the loop that moves the colony on and paints it.
import browser
import ./rules/holdups { standstill }
import ./rules/readings { read_strike }
import ./brush
import ./game
import ./paint/camera { Camera, framing }
import ./paint/marks
import ./paint/scene { Scene }
import ./paint/shapes { Pen, Point, point }
import ./suggestion

// A hidden tab gets no frames, so a longer gap than this isn't made up for.
const longest_frame_ms = 250.0

var viewpoint = Camera {}

fn animate(canvas: HTMLCanvasElement) {
  var picture = Scene.on(canvas) else return
  var last_frame = await Window.next_frame()
  loop {
    now = await Window.next_frame()
    seconds = min(now - last_frame, longest_frame_ms) / 1000.0
    last_frame = now
    game.advance(seconds)

    move_camera(point(F64(max(canvas.client_width, 1)), F64(max(canvas.client_height, 1))), seconds)
    paint_marks(picture.paint(game.colony, game.wisps, @viewpoint))
  }
}

fn move_camera(size: Point, seconds: F64) {
  // The ground mustn't slide under a line that's being drawn.
  if brush.gestures.tip() is not none and size == @viewpoint.size { return }
  @viewpoint = @viewpoint.toward(framing(game.colony, brush.keyboard_cursor, size), seconds)
}

fn paint_marks(pen: Pen) {
  tile = brush.tool.tile
  marks.paint_reach(pen, @viewpoint, game.colony.reach(), game.colony.workers.size)
  marks.paint_plans(pen, Map.of(suggestion.undrawn, entry => entry), 0.4)
  if game.colony.weather.is_storm_near() {
    for cell, _ in game.at_risk { marks.paint_warning(pen, cell) }
  }

  marks.paint_plans(pen, game.colony.works.plans, 0.95)
  if brush.gestures.line() is some(cells) {
    marks.paint_plans(pen, Map.of(cells, cell => (cell, tile)), 1.0)
  }

  if brush.cursor is some(cell) {
    marks.paint_origins(pen, game.colony.works.earth, cell)
    marks.paint_cursor(pen, cell, tile)
  }
}

pub view Stage() {
  live holdup = standstill(game.colony)
  live report = read_strike(game.colony)

  <div class="stage">
    <canvas
      role="application"
      aria-label="The mound in cutaway. The arrow keys move the cursor, and Enter draws a tile."
      tabindex="0"
      on.mount={await animate(element)}
      on.pointerdown={brush.press(event, @viewpoint)}
      on.pointermove={brush.drag(event, @viewpoint)}
      on.pointerup={brush.release(event)}
      on.pointercancel={brush.interrupt(event)}
      on.pointerleave={brush.leave(event)}
      on.keydown={brush.press_key(event)}
    ></canvas>
  </div>
  <div class="notices">
    <div class="report" role="status">
      if @report is some(words) { <p>{words}</p> }
    </div>
    <div class="standstill" role="status">
      if @holdup is some(reason) { <p>{reason.advice}</p> }
    </div>
  </div>
}
