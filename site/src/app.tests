import test_tabs { wait }
import ./playing { color_of, draw, new_colony, picture }

with test_tabs

test "the sky is bright by day and dark by night" {
  tab = new_colony()
  wait(4s)
  expect tab.color_at(picture(), 5.0, 5.0).b > 180
  wait(28s)
  expect tab.color_at(picture(), 5.0, 5.0).b < 80
}

test "a tunnel and a wall appear where they were drawn" {
  tab = new_colony()
  wait(3s)
  expect color_of(tab, -4, -2).r > 100 and color_of(tab, -3, 3).b > 180
  draw(tab, [(-3, -2), (-5, -2)])
  tab.press("2")
  draw(tab, [(-3, 1), (-3, 3)])

  // Lines are drawn from a wall that the pointer is on, and would hide its color.
  tab.hover("Wall")
  wait(10s)
  expect color_of(tab, -4, -2).g < 55 and color_of(tab, -3, 3).b < 100
}
