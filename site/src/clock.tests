import test_tabs { css, wait }
import ./playing { caption_in, draw, forecast, having_built, new_colony, open_with, save_at }
import ./rules/mounds

with test_tabs

test "the forecast follows the mound, and moves on when its storm has struck" {
  set_time_limit(120s)
  colony = having_built(mounds.first_loop)
  tab = open_with(save_at(colony, 3, 14.0))
  wait(500ms)
  expect forecast(tab) == "Day 3's storm, from the left, would take 1 tile"
  expect caption_in(tab, colony, 0, 4).ends_with("the storm would take it: no wall beside it")
  expect not caption_in(tab, colony, 2, 4).contains("storm")
  wait(2s)
  expect forecast(tab) == "Day 6's storm, from the right, would take 1 tile"
  expect caption_in(tab, colony, 2, 4).ends_with("the storm would take it: no wall beside it")
}

test "a phone has the forecast beside the clock" {
  tab = new_colony()
  tab.resize(360, 740)
  expect forecast(tab) == "Day 3's storm, from the left, would take 0 tiles"
  (words, clock) = (tab.bounding_box(css(".forecast")), tab.bounding_box(css(".clock")))
  expect words.y == clock.y and 0.0 <= words.x and words.x + words.width <= clock.x
  expect clock.x + clock.width <= 360.0
}

test "a toast doesn't cover the forecast" {
  tab = new_colony()
  tab.resize(each(360, 830, 1000), 740)
  wait(500ms)
  draw(tab, [(-7, 1)])
  wait(500ms)
  (words, toast) = (tab.bounding_box(css(".forecast")), tab.bounding_box(css("[data-kind]")))
  expect toast.x + toast.width <= words.x or toast.y >= words.y + words.height
}
