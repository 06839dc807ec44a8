// What the page shows of the planters.
import test_tabs { BrowserTab, css, wait }
import ./paint/shapes { center_of, point }
import ./playing { caption_in, figures, ledger, open_with, picture, pixel_in, save_at }
import ./rules/airing { set_freshness }
import ./rules/blueprint
import ./rules/colony { Colony }
import ./rules/grid { spot }
import ./rules/pits { five_pits, nine_pits, pit, with_pits }

with test_tabs

fn pits_promised(tab: BrowserTab, colony: Colony) -> List<Int> {
  nine_pits.filter(
    across => caption_in(tab, colony, across, 0).ends_with(" · a worker will plant it")
  )
}

test "each pit says that a worker will plant it, and all are planted, even after a reload" {
  set_time_limit(120s)
  (day, hour, is_reloaded) = each((1, 7.5, false), (3, 16.0, false), (1, 7.5, true))
  colony = with_pits(five_pits, 10)
  tab = open_with(save_at(colony, day, hour))
  wait(500ms)
  expect pits_promised(tab, colony) == five_pits
  if is_reloaded { tab.reload() }
  wait(10500ms)
  expect figures(tab).gardens == 7 and ledger(tab) == [48, 18, 0, 30]
  expect pits_promised(tab, colony) == []
}

// In a stale pit, only a tuft is pure white.
fn has_tuft(tab: BrowserTab, colony: Colony, across: Int) -> Bool {
  for x in -2..=2 {
    for y in -2..=2 {
      pixel = pixel_in(tab, colony, center_of(pit(across)) + point(F64(x), F64(y)) * 0.12)
      color = tab.color_at(picture(), pixel.x, pixel.y)
      if color.r == 255 and color.g == 255 and color.b == 255 { return true }
    }
  }

  false
}

test "planters hold white tufts while they wait for their turn, and not once they've planted" {
  set_time_limit(120s)
  var colony = with_pits([-20, 4, 6], 10)
  set_freshness(edit colony, pit(-20), 1.0)
  tab = open_with(save_at(colony, 1, 7.5))
  tab.resize(1600, 600)
  wait(4s)
  expect has_tuft(tab, colony, 4) and has_tuft(tab, colony, 6)
  wait(7s)
  expect not has_tuft(tab, colony, 4) and not has_tuft(tab, colony, 6)
}

test "a phone makes room for a chamber's longest caption, and the picture keeps still" {
  set_time_limit(120s)
  var colony =
    Colony(blueprint.build("........#\n........g\n........o\n........o\n-\n#\n#\nooooooo"))
  colony.draw([spot(4, 3)], :sky)
  tab = open_with(save_at(colony, 1, 8.0))
  tab.resize(320, 640)
  wait(500ms)
  (canvas, caption) = (tab.bounding_box(picture()), tab.bounding_box(css(".caption")))
  expect caption_in(tab, colony, 4, 3).contains("first. · a worker will plant it · the storm")
  expect tab.bounding_box(css(".caption")).height > caption.height
  expect tab.bounding_box(picture()) == canvas
}
