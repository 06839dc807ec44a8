// Steps that the page tests share.
import json
import test_tabs { BrowserTab, TestColor, css, open_blank_tab, wait }
import ./paint/camera { framing }
import ./paint/shapes { Point, center_of, point }
import ./rules/colony { Colony }
import ./rules/grid { spot }
import ./rules/mounds
import ./rules/restoring { opened, save_of }
import ./rules/watching { hours_at }

pub fn picture() -> Text { css("canvas") }

// Opens the page, with some saved text if that's given. A small window and a low frame rate make
// the long waits quick.
pub fn open_page(
  save: Str? = none,
  width: Int = 900,
  height: Int = 600,
  has_touch: Bool = false,
) -> BrowserTab {
  tab = open_blank_tab()
  if save is some(text) { tab.store(:local, "colony", text) }
  if has_touch { tab.add_touch_screen() }
  tab.visit("/")
  tab.resize(width, height)
  tab.set_frame_rate(4)
  tab
}

pub fn open_with(save: Str) -> BrowserTab { open_page(save: save) }

pub fn open_phone(width: Int, height: Int) -> BrowserTab {
  open_page(width: width, height: height, has_touch: true)
}

pub fn open_second_tab() -> BrowserTab {
  tab = open_page()
  wait(500ms)
  tab
}

pub fn new_colony() -> BrowserTab {
  tab = open_page()
  tab.click("Start your own colony")
  wait(500ms)
  tab
}

// A new colony that's paused after four seconds, by when its founders have planted their gardens.
pub fn paused_colony() -> BrowserTab {
  tab = new_colony()
  wait(3500ms)
  tab.click("Pause")
  tab
}

// The save of a colony, with its clock set to another time.
pub fn save_at(colony: Colony, day: Int, hour: F64) -> Text {
  save_of(colony).replace(
    `"hours":` + json.encode(colony.weather.hours),
    `"hours":` + json.encode(hours_at(day, hour)),
  )
}

// The colony that's in the browser's storage, where every stroke is saved at once.
pub fn stored_colony(tab: BrowserTab) -> Colony { opened(tab.stored(:local, "colony") else "") }

// A new colony that has had a day to build a drawing.
pub fn having_built(drawing: Str) -> Colony {
  var colony = mounds.founding()
  colony.plan_drawing(drawing)
  colony.advance(48.0)
  colony
}

// Where a cell is on the canvas. The first view fits 15 cells by 13, and is centered on the cell
// that's -1 across, at level 1.
pub fn pixel_of(tab: BrowserTab, across: Int, level: Int) -> (F64, F64) {
  box = tab.bounding_box(picture())
  scale = min(box.width / 15.0, box.height / 13.0)
  (box.width / 2.0 + F64(across + 1) * scale, box.height / 2.0 - F64(level - 1) * scale)
}

pub fn point_at(tab: BrowserTab, across: Int, level: Int) {
  (x, y) = pixel_of(tab, across, level)
  tab.point_at(picture(), x, y)
}

pub fn color_of(tab: BrowserTab, across: Int, level: Int) -> TestColor {
  (x, y) = pixel_of(tab, across, level)
  tab.color_at(picture(), x, y)
}

// Drags through some cells, each given as how far across it is and its level.
pub fn draw(tab: BrowserTab, cells: [(Int, Int)]) {
  for i, (across, level) in cells {
    point_at(tab, across, level)
    if i == 0 { tab.pointer_down() }
  }

  tab.pointer_up()
}

pub fn caption(tab: BrowserTab) -> Text { tab.texts(css(".caption")).join("") }

// What the caption says when the pointer is on a cell.
pub fn caption_at(tab: BrowserTab, across: Int, level: Int) -> Text {
  point_at(tab, across, level)
  caption(tab)
}

// Where a point is on the canvas, once the camera has framed a colony.
pub fn pixel_in(tab: BrowserTab, colony: Colony, at: Point) -> Point {
  box = tab.bounding_box(picture())
  camera = framing(colony, none, point(box.width, box.height))
  (at - camera.top_left()) * camera.scale
}

pub fn caption_in(tab: BrowserTab, colony: Colony, across: Int, level: Int) -> Text {
  pixel = pixel_in(tab, colony, center_of(spot(across, level)))
  tab.point_at(picture(), pixel.x, pixel.y)
  caption(tab)
}

// The first part of the caption for each of some cells.
pub fn names_at(tab: BrowserTab, cells: [(Int, Int)]) -> List<Text> {
  cells.map(((across, level)) => "{caption_at(tab, across, level).cut_text(" · ").0}")
}

// Draws the loop that the first goal suggests.
pub fn draw_first_loop(tab: BrowserTab) {
  tab.click("Wall")
  draw(tab, [(-1, 2), (-1, 3)])
  draw(tab, [(1, 2), (1, 3)])
  tab.click("Tunnel")
  draw(tab, [(0, -1), (0, 4), (2, 4), (2, -1)])
}

fn number_in(text: Str) -> Int { text.to_int() else panic("{text} isn't a number") }

pub data Census { workers: Int, food_for: Int, gardens: Int, height: Text }

pub fn figures(tab: BrowserTab) -> Census {
  [workers, food_for, gardens, height] =
    tab.texts(css(".figures dd")) else panic("the panel has four figures")
  Census {
    workers: number_in(workers),
    food_for: number_in(food_for),
    gardens: number_in(gardens),
    height,
  }
}

// These are the pellets that are dug, built in, carried and spare.
pub fn ledger(tab: BrowserTab) -> List<Int> {
  tab.texts(css(".ledger b")).map(text => number_in(text))
}

pub fn pellets_dug(tab: BrowserTab) -> Int { ledger(tab)[0] }

pub fn time_shown(tab: BrowserTab) -> Text { tab.texts(css(".clock span")).join("") }

pub fn forecast(tab: BrowserTab) -> Text { tab.texts(css(".forecast")).join("") }
pub fn report(tab: BrowserTab) -> Text { tab.texts(css(".report p")).join("") }
pub fn warning(tab: BrowserTab) -> Text { tab.texts(css(".standstill p")).join("") }
