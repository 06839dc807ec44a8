// A line under the picture, about the cell that the cursor is on.
import ./brush
import ./game
import ./rules/readings { read_cell }

pub view Caption() {
  <p class="caption" id="caption">
    if brush.cursor is some(cell) {
      reading = read_cell(game.colony, cell)
      <b>{reading.title}</b>
      " · {reading.facts.join(" · ")}"
      if brush.gestures.tapped == cell { " · " <em>"tap again to draw"</em> }
    } else {
      "Drag on the picture to draw. Point at a tunnel to read its air."
    }
  </p>
}
