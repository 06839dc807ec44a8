// The player's tool, where they're pointing it, and what they've drawn but not yet let go of.
import browser
import widgets/toasts
import ./game
import ./paint/camera { Camera }
import ./paint/shapes { point }
import ./rules/advice { advice_on }
import ./rules/earth { Tile }
import ./rules/grid { Cell, Side, neighbor }
import ./rules/stroke { Stroke }
import ./rules/works { queen_cell }

pub table Tool | label: Str | key: Str | tile: Tile {
  tunnel       | "Tunnel"   | "1"      | :tunnel
  wall         | "Wall"     | "2"      | :wall
  garden       | "Garden"   | "3"      | :garden
  erase        | "Erase"    | "4"      | :sky
}

pub var tool = Tool.tunnel
pub var cursor: Cell? = none
pub var line: Stroke? = none

// The finger or mouse that's drawing the line. No other can start one until it lets go.
var pointer_id = 0

// All the fingers that are on the picture.
var fingers = Set<Int>()

// A finger can't point without touching, so its first tap on a cell only reads it.
pub var is_only_reading = false

// The cell that the last touch read, where the next one would draw.
pub var tapped: Cell? = none

pub fn forget_tap() { @tapped = none }

// The camera only follows the keyboard's cursor, since it would slide away under a pointer's.
var is_using_keys = false
pub live keyboard_cursor: Cell? = if @is_using_keys { @cursor } else { none }

pub fn choose(choice: Tool) { @tool = choice }

fn apply_tool(cells: [Cell]) {
  if advice_on(game.colony.works, cells, @tool.tile) is some(advice) {
    toasts.show(advice.words, kind: if advice == :avoid_heap { :warning } else { :info })
  }

  game.plan(cells, @tool.tile)
}

pub fn press(event: PointerEvent, camera: Camera) {
  last_tapped = if event.touch { @tapped.take() } else { none }
  if event.touch {
    // A second finger drops the first one's line, and starts none of its own.
    if @fingers.has(@pointer_id) { cancel() }
    add_finger(event)
    if @fingers.size > 1 { return }
  }

  if event.button != 0 or (@line is not none and event.id != @pointer_id) { return }
  @cursor = camera.cell_under(point(event.x, event.y))
  @line = @cursor.map(cell => Stroke(cell))
  @pointer_id = event.id
  @is_only_reading = event.touch and @cursor != last_tapped
  @is_using_keys = false
}

fn add_finger(event: PointerEvent) {
  // A primary finger is alone on the screen, so any others have lifted without the page hearing.
  if browser.event_of(event.handle)?.as<browser.PointerEvent>()?.is_primary == true {
    @fingers.clear()
  }

  @fingers.add(event.id)
}

pub fn drag(event: PointerEvent, camera: Camera) {
  pixel = point(event.x, event.y)
  if edit @line is some(drawn) {
    if event.id != @pointer_id { return }
    at = camera.point_under(pixel)
    drawn.extend_to(at.x, at.y)
    if drawn.cells.size > 1 { @is_only_reading = false }
  }

  @cursor = if @line is some(drawn) { drawn.tip() } else { camera.cell_under(pixel) }
  @is_using_keys = false
}

pub fn release(event: PointerEvent) {
  _ = @fingers.swap_remove(event.id)
  if event.id != @pointer_id { return }
  drawn = @line.take() else return
  if @is_only_reading { @tapped = drawn.tip() } else { apply_tool(drawn.cells) }
}

pub fn cancel() { @line = none }

pub fn interrupt(event: PointerEvent) {
  _ = @fingers.swap_remove(event.id)
  if event.id == @pointer_id { cancel() }
}

// A finger leaves as soon as it lifts, and its owner still wants to read about the cell.
pub fn leave(event: PointerEvent) {
  if not event.touch { @cursor = none }
}

table side_for(key: Str) -> Side? {
  "ArrowUp"    => :up
  "ArrowRight" => :right
  "ArrowDown"  => :down
  "ArrowLeft"  => :left
  else         => none
}

// The arrows move the cursor, and draw if Shift is held. Enter or Space draws one tile.
pub fn press_key(event: KeyEvent) {
  if event.ctrl or event.alt or event.meta { return }
  from = @cursor else queen_cell
  if side_for(event.key) is some(side) {
    to = neighbor(from, side) else from
    @cursor = to
    if event.shift { apply_tool([to]) }
  } else if event.key is "Enter" | " " {
    @cursor = from
    if not event.repeat { apply_tool([from]) }
  } else {
    return
  }

  @is_using_keys = true
  event.prevent_default()
}
