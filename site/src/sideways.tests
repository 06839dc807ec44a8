// The page on a phone that's held sideways.
import test_tabs { BoundingBox, BrowserTab, css, wait }
import ./playing { ledger, open_phone, picture, report, time_shown }

with test_tabs

fn is_inside(inner: BoundingBox, outer: BoundingBox) -> Bool {
  outer.x <= inner.x
    and inner.x + inner.width <= outer.x + outer.width
    and outer.y <= inner.y
    and inner.y + inner.height <= outer.y + outer.height
}

fn window_of(width: Int, height: Int) -> BoundingBox {
  BoundingBox { x: 0.0, y: 0.0, width: F64(width), height: F64(height) }
}

// Swipes the panel until a button is wholly in it, and in the window.
fn swipe_to(tab: BrowserTab, button: Str, window: BoundingBox) {
  for _ in 0..20 {
    (panel, box) = (tab.bounding_box(css("aside")), tab.bounding_box(button))
    if is_inside(box, panel) and is_inside(box, window) { return }
    (x, y) = (panel.width / 2.0, panel.height / 2.0)
    expect panel.y + y < window.height
    tab.finger_down(css("aside"), x, y)
    tab.finger_move(css("aside"), x, if box.y < panel.y { y + 80.0 } else { y - 80.0 })
    tab.finger_up()
  }

  panic("no swipe brings {button} into sight")
}

test "the picture, the caption and the tools show, and a swipe reaches the other buttons" {
  set_time_limit(120s)
  (width, height, least) = each((640, 280, 168), (800, 280, 168), (844, 340, 204), (932, 430, 258))
  (tab, window) = (open_phone(width, height), window_of(width, height))
  expect tab.bounding_box(picture()).height >= F64(least)
  for part in [picture(), css(".caption"), "Tunnel", "Wall", "Garden", "Erase"] {
    expect is_inside(tab.bounding_box(part), window)
  }

  swipe_to(tab, "Start your own colony", window)
  tab.tap("Start your own colony")
  for button in ["Draw it for me", "How it works", "Start over"] { swipe_to(tab, button, window) }
  wait(3s)
  expect ledger(tab) == [28, 18, 0, 10] and tab.has_text(css(".caption"), "Drag on the picture")
}

test "the grown mound's report and notice can be read, and don't move the picture" {
  set_time_limit(120s)
  (width, height) = each((640, 280), (932, 430))
  tab = open_phone(width, height)
  tab.click("Triple speed")
  wait(19500ms)
  expect time_shown(tab) == "Day 3, 14:00"
  before = tab.bounding_box(picture())
  wait(1250ms)
  expect time_shown(tab) == "Day 3, 16:00" and tab.bounding_box(picture()) == before
  expect report(tab) == "5 tiles fell in the storm."
  expect tab.is_visible("Waiting for the rain to stop.")
  for notice in tab.bounding_boxes(css(".notices p")) {
    expect is_inside(notice, window_of(width, height)) and not notice.overlaps(before)
  }
}
