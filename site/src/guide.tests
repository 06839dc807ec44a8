import test_tabs { becomes_true, css, open_tab, wait }
import ./playing {
  Census, draw_first_loop, figures, names_at, new_colony, open_with, report, save_at,
}
import ./rules/blueprint
import ./rules/colony { Colony }
import ./rules/turrets { cathedral }

with test_tabs

test "a first visit opens on the grown mound, and a new colony is one chamber" {
  tab = open_tab("/")
  expect figures(tab).height == "8 m"
  tab.click("Start your own colony")
  expect figures(tab) == Census { workers: 10, food_for: 10, gardens: 0, height: "1 m" }
}

test "the page warns that the grown mound isn't saved" {
  warning = "You can draw on this mound, but it isn't saved."
  tab = open_tab("/")
  expect tab.is_visible(warning)
  tab.click("Start your own colony")
  expect not tab.is_visible(warning)
}

test "the suggested loop meets the first goal" {
  set_time_limit(120s)
  tab = new_colony()
  wait(5s)
  expect tab.is_visible("Get a draft to a garden")
  tab.click("Draw it for me")
  expect tab.is_disabled("Draw it for me")
  tab.click("Triple speed")
  expect becomes_true(10s, () => tab.is_visible("Goal met: Get a draft to a garden"))
  wait(14s)
  expect tab.texts(css(".guide h3, .tally span")) == ["Raise 18 workers", "14 of 18"]
}

test "the README's example meets the first goal, however long the player takes to begin" {
  set_time_limit(120s)
  tab = new_colony()
  wait(each(0s, 24s))
  draw_first_loop(tab)
  expect tab.is_disabled("Draw it for me")
  expect becomes_true(15s, () => tab.is_visible("Goal met: Get a draft to a garden"))
}

test "a colony waits as it was while its player visits the grown mound" {
  tab = new_colony()
  tab.click("Draw it for me")
  tab.click("Grown mound")
  wait(3s)
  expect figures(tab).height == "8 m"
  tab.click("Back to your colony")
  tab.click("Pause")
  wait(1s)
  expect names_at(tab, [(2, 4)]) == ["Planned tunnel"] and tab.is_visible("Get a draft to a garden")
}

test "starting over asks first" {
  tab = new_colony()
  tab.click("Draw it for me")
  tab.click("Start over")
  tab.click("Cancel")
  expect names_at(tab, [(2, 4)]) == ["Planned tunnel"]
  tab.click("Start over")
  tab.click("Abandon it")
  expect names_at(tab, [(2, 4)]) == ["Open air"]
}

test "a save with six goals goes on to the seventh, which a storm meets for good" {
  set_time_limit(120s)
  tab = open_with(save_at(Colony(blueprint.build(cathedral), goals_met: 6), 6, 14.5))
  expect tab.texts(css(".guide h2, .guide h3, .tally span"))
    == ["Goal 7 of 7", "Weather a storm at 9 m", "0 of 1"]
  wait(2s)
  expect report(tab) == "The mound held." and tab.is_visible("Goal met: Weather a storm at 9 m")
  tab.reload()
  expect tab.is_visible("Every goal is met")
}
