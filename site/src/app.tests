import test_tabs { BrowserTab, css, wait }
import ./playing { color_of, draw, new_colony, open_with, picture, save_at }
import ./rules/mounds

with test_tabs

test "the sky is bright by day and dark by night" {
  tab = new_colony()
  wait(4s)
  expect tab.color_at(picture(), 5.0, 5.0).b > 180
  wait(28s)
  expect tab.color_at(picture(), 5.0, 5.0).b < 80
}

// The drops are far apart, so a shorter line may pass between them.
fn blues_across_sky(tab: BrowserTab) -> List<Int> {
  width = tab.bounding_box(picture()).width.floor().to_int_clamped()
  List.filled_by(width, x => Int(tab.color_at(picture(), F64(x), 20.0).b))
}

// A streak is brighter than the sky on both sides of it, which a cloud's edge isn't.
fn has_streaks(blues: [Int]) -> Bool {
  List
    .filled_by(blues.size - 4, x => blues[x + 2] - max(blues[x], blues[x + 4]))
    .any(rise => rise > 12)
}

test "the sky darkens before a storm, and is streaked once it rains" {
  set_time_limit(120s)
  (day, hour) = each((2, 14.0), (3, 14.0), (3, 16.0))
  tab = open_with(save_at(mounds.founding(), day, hour))
  wait(500ms)
  blues = blues_across_sky(tab)
  expect (blues.sum() / blues.size < 170) == (day == 3)
  expect has_streaks(blues) == (hour == 16.0)
}

test "a tunnel and a wall appear where they were drawn" {
  tab = new_colony()
  wait(3s)
  expect color_of(tab, -4, -2).r > 100 and color_of(tab, -3, 3).b > 180
  draw(tab, [(-3, -2), (-5, -2)])
  tab.press("2")
  draw(tab, [(-3, 1), (-3, 3)])

  // Lines are drawn from a wall that the pointer is on, and would hide its color.
  tab.hover("Wall")
  wait(10s)
  expect color_of(tab, -4, -2).g < 55 and color_of(tab, -3, 3).b < 100
}

test "the help opens and closes" {
  tab = new_colony()
  tab.click("How it works")
  expect tab.is_visible("Air needs a loop.") and tab.is_visible("Walls give shelter.")
  expect tab.is_visible("Planters carry a white tuft.")
  expect tab.is_visible("Your colony is saved as you play.")
  expect tab.has_text(css("dialog"), "tap a tile to read it, and tap it again to draw")
  tab.press("escape")
  expect not tab.is_visible("Air needs a loop.")
}

test "the page fits a phone" {
  tab = new_colony()
  tab.resize(360, 740)
  expect not tab.overflows_horizontally(css("html"))
}

test "random clicks and reloads break nothing" {
  set_time_limit(120s)
  tab = new_colony()
  tab.run_random_steps(40)
  expect tab.is_visible("A Mound That Breathes")
}
