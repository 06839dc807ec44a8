// What fingers do on the picture.
import test_tabs { BrowserTab, wait }
import ./playing {
  caption, draw, figures, ledger, names_at, open_phone, picture, pixel_of, stored_colony,
}
import ./rules/grid { spot }

with test_tabs

const hint = "tap again to draw"

fn new_colony_on_phone() -> BrowserTab {
  tab = open_phone(390, 800)
  tab.click("Start your own colony")

  // The founders plant their two gardens meanwhile.
  wait(4s)
  tab
}

fn land(tab: BrowserTab, across: Int, level: Int, finger: Int = 1) {
  (x, y) = pixel_of(tab, across, level)
  tab.finger_down(picture(), x, y, finger: finger)
}

fn slide(tab: BrowserTab, across: Int, level: Int, finger: Int = 1) {
  (x, y) = pixel_of(tab, across, level)
  tab.finger_move(picture(), x, y, finger: finger)
}

fn tap(tab: BrowserTab, across: Int, level: Int) {
  land(tab, across, level)
  tab.finger_up()
}

test "a tap reads a garden, and only a second tap in a row draws on it" {
  set_time_limit(120s)
  tab = new_colony_on_phone()
  tap(tab, 1, -2)
  expect caption(tab).starts_with("Garden") and caption(tab).ends_with(hint)
  tap(tab, -1, -2)
  tap(tab, 1, -2)
  wait(10s)
  expect figures(tab).gardens == 2 and stored_colony(tab).works.plans.is_empty()
  tap(tab, 1, -2)
  wait(10s)
  expect figures(tab).gardens == 1
  expect caption(tab).starts_with("Tunnel") and not caption(tab).contains(hint)
}

test "a second tap draws with a tool that was chosen after the first" {
  tab = new_colony_on_phone()
  tab.click("Pause")
  tap(tab, -3, -2)
  expect caption(tab) == "Soil · digging here yields 4 pellets · tap again to draw"
  tab.tap("Garden")
  tap(tab, -3, -2)
  expect caption(tab) == "Planned garden · The workers will see to it."
}

test "a mouse's first click draws, even on a touch screen" {
  tab = new_colony_on_phone()
  expect names_at(tab, [(1, -2)]) == ["Garden"]
  tab.pointer_down()
  tab.pointer_up()
  wait(10s)
  expect figures(tab).gardens == 1 and not caption(tab).contains(hint)
}

test "a finger's drag draws at once, unless a second finger lands" {
  set_time_limit(120s)
  tab = new_colony_on_phone()
  is_alone = each(true, false)
  land(tab, 3, -2)
  slide(tab, 5, -2)
  if not is_alone {
    land(tab, -3, -2, finger: 2)
    slide(tab, -5, -2, finger: 2)
    tab.finger_up(finger: 2)
  }

  tab.finger_up()
  wait(20s)
  expect ledger(tab) == if is_alone { [40, 18, 0, 22] } else { [28, 18, 0, 10] }
}

// All but `tap_elsewhere` and `tap_off_grid` touch the tile that's 3 across, at level -3.
type Gesture =
  | tap
  | shaky_tap
  | tap_elsewhere
  | tap_off_grid
  | drag
  | drag_and_return
  | interrupted
  | second_finger_taps
  | second_finger_stays
  | third_finger
  | other_finger_off_grid

// The grid begins 20 tiles to the left of the queen's, which only a long, low picture shows.
fn make(tab: BrowserTab, gesture: Gesture) {
  if gesture == :tap_elsewhere { return tap(tab, 4, -3) }
  if gesture == :tap_off_grid { return tap(tab, -21, -3) }
  if gesture == :other_finger_off_grid { land(tab, -21, -3, finger: 2) }
  land(tab, 3, -3)
  match gesture {
    :tap | :tap_elsewhere | :tap_off_grid => {}
    :shaky_tap => {
      (x, y) = pixel_of(tab, 3, -3)
      tab.finger_move(picture(), x + 4.0, y - 4.0)
    }
    :drag => slide(tab, 4, -3)
    :drag_and_return => for across in [4, 3] { slide(tab, across, -3) }
    :interrupted => return tab.cancel_touch()
    :second_finger_taps => {
      land(tab, -3, -3, finger: 2)
      tab.finger_up(finger: 2)
      slide(tab, 5, -3)
    }
    :second_finger_stays | :third_finger => {
      land(tab, -3, -3, finger: 2)
      tab.finger_up()
      if gesture == :third_finger { land(tab, 3, -4, finger: 3) }
      slide(tab, -5, -3, finger: 2)
      tab.finger_up(finger: 2)
      if gesture == :second_finger_stays { return }
      slide(tab, 5, -4, finger: 3)
      return tab.finger_up(finger: 3)
    }
    :other_finger_off_grid => {
      slide(tab, 5, -3)
      tab.finger_up(finger: 2)
    }
  }

  tab.finger_up()
}

// The tile that a gesture taps, by how far across it is.
table tapped_by(gesture: Gesture) -> Int? {
  :tap or :shaky_tap => 3
  :tap_elsewhere     => 4
  else               => none
}

test "whatever comes between taps, only one finger's drag or a tile's second tap in a row draws" {
  set_time_limit(120s)
  tab = new_colony_on_phone()
  tab.click("Pause")
  tab.resize(1800, 600)
  wait(500ms)
  other = each(Gesture.all)
  var read: Int? = none
  for gesture in [other, :tap, other, :tap, :tap, :tap] {
    make(tab, gesture)
    tapped = tapped_by(gesture)
    drawn: List<Int> = match gesture {
      :drag => [3, 4]
      :drag_and_return => [3]
      else => if tapped is some(across) and tapped == read { [across] } else { [] }
    }

    read = if tapped == read { none } else { tapped }
    expect stored_colony(tab).works.plans.keys() == drawn.map(across => spot(across, -3))
    expect caption(tab).contains(hint) == (read is not none)
    if not drawn.is_empty() {
      tab.press("4")
      draw(tab, [(3, -3), (4, -3)])
      tab.press("1")
    }
  }
}

test "a tap on one mound isn't the first of two on another" {
  set_time_limit(120s)
  tab = new_colony_on_phone()
  tap(tab, 1, -2)
  for button in each(["Start over", "Abandon it"], ["Grown mound", "Back to your colony"]) {
    tab.click(button)
  }

  wait(4s)
  expect not caption(tab).contains(hint)
  tap(tab, 1, -2)
  expect caption(tab).starts_with("Garden") and caption(tab).ends_with(hint)
}
