import test_tabs { css, wait }
import ./playing {
  caption, color_of, draw, names_at, new_colony, paused_colony, picture, pixel_of, point_at,
}

with test_tabs

test "each tool plans its own tile along the whole line, and no further" {
  tab = new_colony()
  for (label, level) in [("Garden", 1), ("Wall", 2), ("Tunnel", 3)] {
    tab.click(label)
    expect tab.attribute(label, "aria-pressed") == "true"
    draw(tab, [(3, level), (5, level)])
  }

  expect names_at(tab, [(3, 1), (4, 2), (5, 3), (6, 3)])
    == ["Planned garden", "Planned wall", "Planned tunnel", "Open air"]
}

test "Escape drops a line that's half drawn" {
  tab = new_colony()
  point_at(tab, 3, -3)
  tab.pointer_down()
  point_at(tab, 5, -3)
  tab.press("escape")
  point_at(tab, 6, -3)
  tab.pointer_up()
  expect names_at(tab, [(3, -3), (6, -3)]) == ["Soil", "Soil"]
}

test "a line that's let go outside the picture ends there" {
  tab = new_colony()
  draw(tab, [(4, -4), (4, -6)])
  expect names_at(tab, [(4, -4), (5, -4)]) == ["Planned tunnel", "Soil"]
}

test "a finger draws too" {
  tab = new_colony()
  ((x, y), (end_x, _)) = (pixel_of(tab, 3, -4), pixel_of(tab, 5, -4))
  tab.finger_down(picture(), x, y)
  tab.finger_move(picture(), end_x, y)
  tab.finger_up()
  expect tab.texts(css(".caption b")) == ["Planned tunnel"]
  expect names_at(tab, [(4, -4)]) == ["Planned tunnel"]
}

test "the keyboard moves the cursor from the queen, and draws" {
  tab = new_colony()
  for key in ["down", "enter", "right", "shift+right"] { tab.press_in(picture(), key) }
  expect names_at(tab, [(0, -3), (1, -3), (2, -3)]) == ["Planned tunnel", "Soil", "Planned tunnel"]
}

test "Space draws, but no key moves the cursor or draws while Ctrl is held" {
  tab = paused_colony()
  for key in ["down", "ctrl+enter", "ctrl+down"] {
    tab.press_in(picture(), key)
    expect caption(tab).starts_with("Soil")
  }

  tab.press_in(picture(), "space")
  expect names_at(tab, [(0, -3), (0, -4)]) == ["Planned tunnel", "Soil"]
}

test "erasing cancels a plan, and erasing again takes the wall down" {
  tab = new_colony()
  draw(tab, [(0, 3)])
  tab.click("Erase")
  draw(tab, [(0, 3), (0, 2)])
  expect names_at(tab, [(0, 3), (0, 2)]) == ["Open air", "Wall"]
  draw(tab, [(0, 3), (0, 2)])
  expect names_at(tab, [(0, 2)]) == ["To be taken down"]
  wait(6s)
  expect names_at(tab, [(0, 2)]) == ["Open air"]
}

test "the page explains a stroke that it can't follow" {
  tab = new_colony()
  draw(tab, [(-7, 0), (-7, 2)])
  expect tab.is_visible("The spoil heap's tile can't be built on, so go round it.")
  expect names_at(tab, [(-7, 0), (-7, 1)]) == ["Planned tunnel", "Spoil heap"]
  tab.click("Erase")
  draw(tab, [(2, -2)])
  expect tab.is_visible("A hole can't be erased, but Wall will fill it in.")
}

test "a plan that's drawn beyond the picture's edge comes into view" {
  tab = new_colony()
  for _ in 0..6 { tab.press_in(picture(), "down") }
  tab.press("enter")
  point_at(tab, 0, 0)
  wait(1s)

  // This looks for the plan down the queen's column, which is just right of the middle.
  box = tab.bounding_box(picture())
  var captions = List<Text>()
  for step in 15..30 {
    tab.point_at(picture(), box.width / 2.0 + 28.0, box.height * F64(step) / 30.0)
    captions += tab.texts(css(".caption b"))
  }

  expect captions.has("Queen's cell") and captions.has("Planned tunnel")
}

test "the camera pulls back to follow the keyboard's cursor, but not the pointer's" {
  tab = new_colony()
  point_at(tab, 0, -5)
  wait(1s)
  expect names_at(tab, [(0, -2)]) == ["Queen's cell"]

  // The ground rises in the picture as more of it comes into view.
  expect color_of(tab, -5, 2).b > 100
  for _ in 0..7 { tab.press_in(picture(), "down") }
  wait(1s)
  expect color_of(tab, -5, 2).b < 70
}

test "a line outlasts a stray touch, whatever that does" {
  set_time_limit(120s)
  tab = new_colony()
  point_at(tab, 3, -3)
  tab.pointer_down()
  (x, y) = pixel_of(tab, -5, -4)
  tab.finger_down(picture(), x, y)
  if each(false, true) { tab.finger_move(picture(), x + 5.0, y) }
  each(tab.finger_up(), tab.cancel_touch())
  point_at(tab, 5, -3)
  tab.pointer_up()
  expect names_at(tab, [(3, -3), (5, -3), (-5, -4)]) == ["Planned tunnel", "Planned tunnel", "Soil"]
}

test "a line is dropped if its own touch is interrupted" {
  tab = new_colony()
  (x, y) = pixel_of(tab, 3, -4)
  tab.finger_down(picture(), x, y)
  tab.cancel_touch()
  draw(tab, [(5, -4)])
  expect names_at(tab, [(3, -4), (5, -4)]) == ["Soil", "Planned tunnel"]
}

test "erasing the founders' plug doesn't bring advice about holes" {
  tab = new_colony()
  tab.click("Erase")
  draw(tab, [(0, 0), (0, -1)])
  expect tab.has_text(css(".toasts"), "Tunnel") and not tab.has_text(css(".toasts"), "hole")
}

test "whatever is erased below the ground, the tool that's advised instead works there" {
  set_time_limit(120s)
  cell = each((2, -2), (1, -2), (4, -2), (0, -1))
  tab = new_colony()
  tab.click("Erase")
  draw(tab, [cell])
  tab.click(if tab.has_text(css(".toasts"), "Wall") { "Wall" } else { "Tunnel" })
  draw(tab, [cell])
  expect names_at(tab, [cell])[0].starts_with("Planned")
}
