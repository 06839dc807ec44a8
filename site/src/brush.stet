// The player's tool, where they're pointing it, and what they've drawn but not yet let go of.
import browser
import widgets/toasts
import ./game
import ./paint/camera { Camera }
import ./paint/shapes { point }
import ./rules/advice { advice_on }
import ./rules/earth { Tile }
import ./rules/gestures { Gestures }
import ./rules/grid { Cell, Side, neighbor, queen_cell }

pub table Tool | label: Str | key: Str | tile: Tile {
  tunnel       | "Tunnel"   | "1"      | :tunnel
  wall         | "Wall"     | "2"      | :wall
  garden       | "Garden"   | "3"      | :garden
  erase        | "Erase"    | "4"      | :sky
}

pub var tool = Tool.tunnel
pub var cursor: Cell? = none
pub var gestures = Gestures()

// The camera only follows the keyboard's cursor, since it would slide away under a pointer's.
var is_using_keys = false
pub live keyboard_cursor: Cell? = if @is_using_keys { @cursor } else { none }

pub fn choose(choice: Tool) { @tool = choice }

fn apply_tool(cells: [Cell]) {
  if advice_on(game.colony.works, cells, @tool.tile) is some(advice) {
    toasts.show(advice.words, kind: if advice == :avoid_heap { :warning } else { :info })
  }

  game.plan(cells, @tool.tile)
}

pub fn press(event: PointerEvent, camera: Camera) {
  if event.button != 0 { return }
  cell = camera.cell_under(point(event.x, event.y))
  is_heeded = if event.touch {
    @gestures.land(event.id, cell, is_primary: is_primary(event))
  } else {
    @gestures.press(event.id, cell)
  }

  if is_heeded { point_to(cell) }
}

fn is_primary(event: PointerEvent) -> Bool {
  browser.event_of(event.handle)?.as<browser.PointerEvent>()?.is_primary == true
}

pub fn drag(event: PointerEvent, camera: Camera) {
  pixel = point(event.x, event.y)
  at = camera.point_under(pixel)
  if @gestures.move(event.id, at.x, at.y) {
    point_to(@gestures.tip() else camera.cell_under(pixel))
  }
}

fn point_to(cell: Cell?) {
  @cursor = cell
  @is_using_keys = false
}

pub fn release(event: PointerEvent) {
  if @gestures.release(event.id) is some(cells) { apply_tool(cells) }
}

pub fn interrupt(event: PointerEvent) { @gestures.interrupt(event.id) }
pub fn drop_line() { @gestures.drop_line() }
pub fn forget_tap() { @gestures.forget_tap() }

// A finger leaves as soon as it lifts, and its owner still wants to read about the cell.
pub fn leave(event: PointerEvent) {
  if not event.touch { @cursor = none }
}

table side_for(key: Str) -> Side? {
  "ArrowUp"    => :up
  "ArrowRight" => :right
  "ArrowDown"  => :down
  "ArrowLeft"  => :left
  else         => none
}

// The arrows move the cursor, and draw if Shift is held. Enter or Space draws one tile.
pub fn press_key(event: KeyEvent) {
  if event.ctrl or event.alt or event.meta { return }
  from = @cursor else queen_cell
  if side_for(event.key) is some(side) {
    to = neighbor(from, side) else from
    @cursor = to
    if event.shift { apply_tool([to]) }
  } else if event.key is "Enter" | " " {
    @cursor = from
    if not event.repeat { apply_tool([from]) }
  } else {
    return
  }

  @is_using_keys = true
  event.prevent_default()
}
