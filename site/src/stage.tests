import test_tabs { BrowserTab, css, wait }
import ./playing {
  caption_at, draw, having_built, ledger, new_colony, open_page, open_with, picture, pixel_in,
  pixel_of, report, save_at, warning,
}
import ./paint/shapes { corner_of }
import ./rules/colony { Colony }
import ./rules/grid { spot }
import ./rules/mounds
import ./rules/watching { run_until }
import ./scenes { open_longest_notice, play_into_first_storm }

with test_tabs

test "the page says when the pellets have run out, until more are dug" {
  tab = new_colony()
  draw(tab, [(2, 1), (2, 4), (-2, 4)])
  expect warning(tab) == ""
  wait(15s)
  expect warning(tab).starts_with("Out of pellets.")
  draw(tab, [(-3, -2), (-4, -2)])
  wait(15s)
  expect warning(tab) == "" and caption_at(tab, -2, 4).starts_with("Chimney")
}

test "when the page says that the pellets have run out, the ledger agrees" {
  tab = new_colony()
  tab.resize(1200, 600)
  wait(500ms)
  tab.click("Wall")
  draw(tab, [(-10, 1), (-4, 1)])
  wait(15s)
  expect warning(tab).starts_with("Out of pellets.") and ledger(tab) == [28, 27, 0, 1]
}

test "the page says why a plan can't be worked on" {
  set_time_limit(120s)
  (tool, cell, words) = each(
    ("Wall", (0, 5), "The plan is above the workers' reach."),
    ("Wall", (4, 3), "The workers can't get to the plan."),
    ("Tunnel", (4, -4), "The workers can't get to the plan."),
    ("Erase", (0, 1), "The crossed tile holds up more of the mound."),
  )
  tab = new_colony()
  tab.click(tool)
  draw(tab, [cell])
  expect warning(tab).starts_with(words) and caption_at(tab, cell.0, cell.1).contains(words)
}

test "the first chamber is stuffy, and feeds nobody" {
  tab = new_colony()
  wait(20s)
  facts = caption_at(tab, 1, -2).split_text(" · ").list().map(fact => "{fact}")
  expect facts[0] == "Garden" and (facts[1].cut('%').0.to_int() else 100) < 15
  expect facts[2..] == ["27 °C", "no draft", "feeds 0 of 4 workers"]

  // Seven holes gave 28 pellets, and six walls took 18.
  expect caption_at(tab, -7, 1) == "Spoil heap · 10 spare pellets · can't be built on"
}

test "a chimney is painted gold by day and blue by night, and its temperature agrees" {
  set_time_limit(120s)
  tab = new_colony()
  draw(tab, [(3, 1), (3, 3)])
  (x, y) = pixel_of(tab, 3, 2)

  // The chimney winds to the left here, so its skin is a third of a cell to the right of center.
  skin_x = x + 0.33 * (pixel_of(tab, 4, 2).0 - x)

  // At 15:00 it's 7 degrees above the soil's 27, and the sun adds 4.
  wait(15s)
  expect caption_at(tab, 3, 3).contains(" 38 °C")
  by_day = tab.color_at(picture(), skin_x, y)
  expect by_day.r > 190 and by_day.b < 90

  // At midnight it's 7 below, and the wind takes off 3.5 where the first mound doesn't shelter it.
  wait(18s)
  expect caption_at(tab, 3, 3).contains(" 17 °C")
  by_night = tab.color_at(picture(), skin_x, y)
  expect by_night.b > by_night.r
}

test "the label of the workers' reach is drawn on top of the fourth level" {
  tab = new_colony()
  wait(3s)
  (below, above) = (pixel_of(tab, 0, 4).1, pixel_of(tab, 0, 5).1)
  blues = [below, (below + above) / 2.0, above].map(y => tab.color_at(picture(), 16.0, y).b)
  expect blues.map(blue => blue < 40) == [false, true, false]
}

test "the page says that the mound held, until midnight" {
  set_time_limit(120s)
  tab = open_with(save_at(mounds.founding(), each(3, 6), 14.5))
  tab.click("Triple speed")
  wait(1s)
  expect report(tab) == "The mound held."
  wait(6s)
  expect report(tab) == ""
}

// The cells in and around the first loop that have a yellow triangle.
fn marked(tab: BrowserTab, colony: Colony) -> List<(Int, Int)> {
  var found = List<(Int, Int)>()
  for level in 1..=5 {
    for across in -2..=3 {
      pixel = pixel_in(tab, colony, corner_of(spot(across, level)) + point(0.41, 0.38))
      color = tab.color_at(picture(), pixel.x, pixel.y)
      if color.r == 0xff and color.g == 0xe1 and color.b == 0x4a { found.push((across, level)) }
    }
  }

  found
}

test "the tile that would fall is marked for just the day before its storm" {
  set_time_limit(120s)
  (day, hour, is_marked) =
    each((2, 14.0, false), (2, 16.0, true), (3, 14.0, true), (3, 16.0, false))
  colony = having_built(mounds.first_loop)
  tab = open_with(save_at(colony, day, hour))
  wait(500ms)
  expect marked(tab, colony) == if is_marked { [(0, 4)] } else { [] }
}

test "a mark goes once its tile is sheltered, and a plan isn't enough" {
  set_time_limit(120s)
  var colony = having_built(mounds.first_loop)
  colony.draw([spot(3, -2)], :tunnel)
  colony.advance(10.0)
  colony.draw([spot(-1, 4)], :wall)
  tab = open_with(save_at(colony, 2, 16.0))
  wait(500ms)
  expect marked(tab, colony) == [(0, 4)]
  wait(10s)
  expect marked(tab, colony) == []
}

// The forecast and every tile are on the picture, so a notice that's below it covers none of them.
fn expect_notices_in_the_clear(tab: BrowserTab, width: Int, height: Int) {
  (canvas, strip) = (tab.bounding_box(picture()), tab.bounding_box(css(".notices")))
  (left, right) = (tab.bounding_box(css(".report p")), tab.bounding_box(css(".standstill p")))
  expect canvas.y + canvas.height <= strip.y and strip.y + strip.height <= F64(height)
  expect 0.0 <= left.x and left.x + left.width <= right.x and right.x + right.width <= F64(width)
  for notice in [left, right] {
    expect strip.y <= notice.y and notice.y + notice.height <= strip.y + strip.height
  }
}

test "the storm's report and the notice beside it neither cover the grown mound nor move it" {
  set_time_limit(120s)
  (width, height) = each((1280, 800), (320, 640))
  tab = open_page(width: width, height: height)
  play_into_first_storm(tab)
  expect_notices_in_the_clear(tab, width, height)
}

test "the camera keeps still through the grown mound's first storm" {
  size = each(point(944.0, 655.0), point(320.0, 371.0))
  var colony = mounds.grown()
  run_until(edit colony, 3, 14.0)
  before = framing(colony, none, size)
  run_until(edit colony, 3, 16.0)
  expect framing(colony, none, size) == before
}

test "the longest notice fits beside a report, in a window of any width" {
  set_time_limit(120s)
  tab = open_longest_notice()
  for width in [320, 441, 821, 1201] {
    tab.resize(width, 640)
    expect_notices_in_the_clear(tab, width, 640)
  }
}
