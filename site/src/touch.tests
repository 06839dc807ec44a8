// What fingers do on the picture.
import json
import test_tabs { BrowserTab, wait }
import ./playing { caption, figures, ledger, names_at, open_phone, picture, pixel_of }
import ./rules/colony { Colony }
import ./rules/saved { Saved }

with test_tabs

const hint = "tap again to draw"

fn new_colony_on_phone() -> BrowserTab {
  tab = open_phone(390, 800)
  tab.click("Start your own colony")

  // The founders plant their two gardens meanwhile.
  wait(4s)
  tab
}

fn land(tab: BrowserTab, across: Int, level: Int, finger: Int = 1) {
  (x, y) = pixel_of(tab, across, level)
  tab.finger_down(picture(), x, y, finger: finger)
}

fn slide(tab: BrowserTab, across: Int, level: Int, finger: Int = 1) {
  (x, y) = pixel_of(tab, across, level)
  tab.finger_move(picture(), x, y, finger: finger)
}

fn tap(tab: BrowserTab, across: Int, level: Int) {
  land(tab, across, level)
  tab.finger_up()
}

// Every stroke is saved at once.
fn saved_colony(tab: BrowserTab) -> Colony {
  json.decode<Saved>(tab.stored(:local, "colony") else "").restore() else panic("it was refused")
}

test "a tap reads a garden, and only a second tap in a row draws on it" {
  set_time_limit(120s)
  tab = new_colony_on_phone()
  tap(tab, 1, -2)
  expect caption(tab).starts_with("Garden") and caption(tab).ends_with(hint)
  tap(tab, -1, -2)
  tap(tab, 1, -2)
  wait(10s)
  expect figures(tab)[2] == "2" and saved_colony(tab).works.plans.is_empty()
  tap(tab, 1, -2)
  wait(10s)
  expect figures(tab)[2] == "1"
  expect caption(tab).starts_with("Tunnel") and not caption(tab).contains(hint)
}

test "a mouse's first click draws, even on a touch screen" {
  tab = new_colony_on_phone()
  expect names_at(tab, [(1, -2)]) == ["Garden"]
  tab.pointer_down()
  tab.pointer_up()
  wait(10s)
  expect figures(tab)[2] == "1" and not caption(tab).contains(hint)
}

test "a finger's drag draws at once, unless a second finger lands" {
  set_time_limit(120s)
  tab = new_colony_on_phone()
  is_alone = each(true, false)
  land(tab, 3, -2)
  slide(tab, 5, -2)
  if not is_alone {
    land(tab, -3, -2, finger: 2)
    slide(tab, -5, -2, finger: 2)
    tab.finger_up(finger: 2)
  }

  tab.finger_up()
  wait(20s)
  expect ledger(tab) == if is_alone { [40, 18, 0, 22] } else { [28, 18, 0, 10] }
}
