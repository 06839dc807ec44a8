import test_tabs { becomes_true, css, open_tab, wait }
import ./playing { figures, names_at, new_colony }

with test_tabs

test "a first visit opens on the grown mound, and a new colony is one chamber" {
  tab = open_tab("/")
  expect figures(tab)[3] == "8 m"
  tab.click("Start your own colony")
  expect figures(tab) == ["10", "10", "0", "1 m"]
}

test "the page warns that the grown mound isn't saved" {
  warning = "You can draw on this mound, but it isn't saved."
  tab = open_tab("/")
  expect tab.is_visible(warning)
  tab.click("Start your own colony")
  expect not tab.is_visible(warning)
}

test "the suggested loop meets the first goal" {
  set_time_limit(120s)
  tab = new_colony()
  wait(5s)
  expect tab.is_visible("Get a draft to a garden")
  tab.click("Draw it for me")
  expect tab.is_disabled("Draw it for me")
  tab.click("Triple speed")
  expect becomes_true(10s, () => tab.is_visible("Goal met: Get a draft to a garden"))
  wait(14s)
  expect tab.texts(css(".guide h3, .tally span")) == ["Raise 18 workers", "14 of 18"]
}

test "a colony waits as it was while its player visits the grown mound" {
  tab = new_colony()
  tab.click("Draw it for me")
  tab.click("Grown mound")
  wait(3s)
  expect figures(tab)[3] == "8 m"
  tab.click("Back to your colony")
  tab.click("Pause")
  wait(1s)
  expect names_at(tab, [(2, 4)]) == ["Planned tunnel"] and tab.is_visible("Get a draft to a garden")
}

test "starting over asks first" {
  tab = new_colony()
  tab.click("Draw it for me")
  tab.click("Start over")
  tab.click("Cancel")
  expect names_at(tab, [(2, 4)]) == ["Planned tunnel"]
  tab.click("Start over")
  tab.click("Abandon it")
  expect names_at(tab, [(2, 4)]) == ["Open air"]
}
