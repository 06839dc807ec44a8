// The page on a phone that's held sideways.
import test_tabs { BoundingBox, BrowserTab, css, wait }
import ./paint/shapes { center_of }
import ./playing { caption, ledger, open_phone, open_with, picture, pixel_in, save_at }
import ./rules/blueprint
import ./rules/colony { Colony }
import ./rules/grid { spot }
import ./scenes { open_longest_notice, play_into_first_storm }

with test_tabs

fn is_inside(inner: BoundingBox, outer: BoundingBox) -> Bool {
  outer.x <= inner.x
    and inner.x + inner.width <= outer.x + outer.width
    and outer.y <= inner.y
    and inner.y + inner.height <= outer.y + outer.height
}

fn window_of(width: Int, height: Int) -> BoundingBox {
  BoundingBox { x: 0.0, y: 0.0, width: F64(width), height: F64(height) }
}

// Swipes the panel until a button is wholly in it, and in the window.
fn swipe_to(tab: BrowserTab, button: Str, window: BoundingBox) {
  for _ in 0..20 {
    (panel, box) = (tab.bounding_box(css("aside")), tab.bounding_box(button))
    if is_inside(box, panel) and is_inside(box, window) { return }
    (x, y) = (panel.width / 2.0, panel.height / 2.0)
    expect panel.y + y < window.height
    tab.finger_down(css("aside"), x, y)
    tab.finger_move(css("aside"), x, if box.y < panel.y { y + 80.0 } else { y - 80.0 })
    tab.finger_up()
  }

  panic("no swipe brings {button} into sight")
}

test "the picture, the caption and the tools show, and a swipe reaches the other buttons" {
  set_time_limit(120s)
  (width, height, least) = each((640, 280, 168), (800, 280, 168), (844, 340, 204), (932, 430, 258))
  (tab, window) = (open_phone(width, height), window_of(width, height))
  expect tab.bounding_box(picture()).height >= F64(least)
  for part in [picture(), css(".caption"), "Tunnel", "Wall", "Garden", "Erase"] {
    expect is_inside(tab.bounding_box(part), window)
  }

  swipe_to(tab, "Start your own colony", window)
  tab.tap("Start your own colony")
  for button in ["Draw it for me", "How it works", "Start over"] { swipe_to(tab, button, window) }
  wait(3s)
  expect ledger(tab) == [28, 18, 0, 10] and tab.has_text(css(".caption"), "Drag on the picture")
}

test "the grown mound's report and notice can be read, and don't move the picture" {
  set_time_limit(120s)
  (width, height) = each((640, 280), (932, 430))
  tab = open_phone(width, height)
  play_into_first_storm(tab)
  canvas = tab.bounding_box(picture())
  for notice in tab.bounding_boxes(css(".notices p")) {
    expect is_inside(notice, window_of(width, height)) and not notice.overlaps(canvas)
  }
}

// Each part is whole and in the clear, and the picture has its share, at every size in the range.
fn expect_room_for_all(tab: BrowserTab) {
  for width in [640, 700, 760, 820, 821, 880, 932] {
    for height in [280, 330, 380, 430] {
      tab.resize(width, height)
      expect tab.bounding_box(picture()).height >= 0.6 * F64(height)
      parts = tab.bounding_boxes(
        css("canvas, .notices, .caption, .toolbar button, .clock, .forecast, aside")
      )
      for i, part in parts {
        expect is_inside(part, window_of(width, height))
        expect not parts[..i].any(other => other.overlaps(part))
      }

      for strip in [".notices", ".caption"] {
        outline = tab.bounding_box(css(strip))
        expect tab.bounding_boxes(css("{strip}, {strip} *")).all(words => is_inside(words, outline))
      }

      expect not tab.overflows_horizontally(css("html, aside"))
    }
  }
}

test "the longest notice fits beside a report, in any sideways window" {
  set_time_limit(120s)
  expect_room_for_all(open_longest_notice())
}

test "the longest caption fits, in any sideways window" {
  set_time_limit(120s)
  var colony = Colony(blueprint.build("#....\ng....\no....\n-----\n..o..\n..o..\n..o.."))
  colony.draw([spot(-2, 2)], :sky)
  tab = open_with(save_at(colony, 1, 9.0))
  wait(500ms)
  tab.click("Pause")
  pixel = pixel_in(tab, colony, center_of(spot(-2, 2)))
  tab.finger_down(picture(), pixel.x, pixel.y)
  tab.finger_up()
  expect caption(tab).split_text(" · ").list().map(fact => "{fact}") == [
    "To be taken down",
    "The crossed tile holds up more of the mound. Erase what's on it first.",
    "a worker will plant it",
    "the storm would take it: held up by a tile that will fall",
    "tap again to draw",
  ]
  expect_room_for_all(tab)
}
