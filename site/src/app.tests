import test_tabs { css, wait }
import ./playing { color_of, draw, new_colony, picture }

with test_tabs

test "the sky is bright by day and dark by night" {
  tab = new_colony()
  wait(4s)
  expect tab.color_at(picture(), 5.0, 5.0).b > 180
  wait(28s)
  expect tab.color_at(picture(), 5.0, 5.0).b < 80
}

test "a tunnel and a wall appear where they were drawn" {
  tab = new_colony()
  wait(3s)
  expect color_of(tab, -4, -2).r > 100 and color_of(tab, -3, 3).b > 180
  draw(tab, [(-3, -2), (-5, -2)])
  tab.press("2")
  draw(tab, [(-3, 1), (-3, 3)])

  // Lines are drawn from a wall that the pointer is on, and would hide its color.
  tab.hover("Wall")
  wait(10s)
  expect color_of(tab, -4, -2).g < 55 and color_of(tab, -3, 3).b < 100
}

test "the help opens and closes" {
  tab = new_colony()
  tab.click("How it works")
  expect tab.is_visible("Air needs a loop.")
  tab.press("escape")
  expect not tab.is_visible("Air needs a loop.")
}

test "the page fits a phone" {
  tab = new_colony()
  tab.resize(360, 740)
  expect not tab.overflows_horizontally(css("html"))
}

test "random clicks and reloads break nothing" {
  set_time_limit(120s)
  tab = new_colony()
  tab.run_random_steps(40)
  expect tab.is_visible("A Mound That Breathes")
}
