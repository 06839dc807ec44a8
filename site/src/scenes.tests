// The notices that are hardest to find room for, which each layout is tested with.
import test_tabs { BrowserTab, wait }
import ./playing { open_with, picture, report, save_at, time_shown, warning }
import ./rules/grid { spot }
import ./rules/mounds

// Plays the grown mound into its first storm, whose report and notice mustn't move the picture.
pub fn play_into_first_storm(tab: BrowserTab) {
  tab.click("Triple speed")
  wait(19500ms)
  expect time_shown(tab) == "Day 3, 14:00" and report(tab) == "" and warning(tab) == ""
  before = tab.bounding_box(picture())
  wait(1250ms)
  expect time_shown(tab) == "Day 3, 16:00" and tab.bounding_box(picture()) == before
  expect report(tab) == "5 tiles fell in the storm."
  expect warning(tab) == "Waiting for the rain to stop." and tab.is_visible(warning(tab))
}

// Opens the page, and pauses it with the longest notice beside a storm's report.
pub fn open_longest_notice() -> BrowserTab {
  var colony = mounds.founding()
  colony.draw([spot(0, 5)], :wall)
  tab = open_with(save_at(colony, 3, 14.9))
  tab.click("Triple speed")
  wait(4500ms)
  tab.click("Pause")
  expect report(tab) != "" and warning(tab).starts_with("The plan is above the workers' reach.")
  tab
}
