// The canvas, and the loop that moves the colony on and paints it.
import browser
import ./game
import ./paint/camera { Camera, framing }
import ./paint/scene { Scene }
import ./paint/shapes { point }

// A hidden tab gets no frames, so a longer gap than this isn't made up for.
const longest_frame_ms = 250.0

var viewpoint = Camera {}

fn animate(canvas: HTMLCanvasElement) {
  var picture = Scene.on(canvas) else return
  var last_frame = await Window.next_frame()
  loop {
    now = await Window.next_frame()
    seconds = min(now - last_frame, longest_frame_ms) / 1000.0
    last_frame = now
    game.advance(seconds)

    size = point(F64(max(canvas.client_width, 1)), F64(max(canvas.client_height, 1)))
    @viewpoint = @viewpoint.toward(framing(game.colony, size), seconds)
    _ = picture.paint(game.colony, game.wisps, @viewpoint)
  }
}

pub view Stage() {
  <canvas role="img" aria-label="The mound" on.mount={await animate(element)}></canvas>
}
