// Storms on the page, through reloads and second tabs.
import test_tabs { BrowserTab, becomes_true, wait }
import ./playing {
  caption_in, draw, figures, forecast, having_built, ledger, open_second_tab, open_with, report,
  save_at, time_shown,
}
import ./rules/colony { Colony }
import ./rules/restoring { without_momentum }
import ./rules/turrets { faint_loop }

with test_tabs

// Day 3's storm takes the outer garden. If it struck twice, it would take the inner one too.
fn two_gardens() -> Colony { having_built("gg.........\n-") }

fn expect_one_strike(tab: BrowserTab) {
  framed = two_gardens()
  expect figures(tab).gardens == 3 and ledger(tab)[..2] == [28, 21]
  expect caption_in(tab, framed, -5, 1) == "Planned garden · Waiting for the rain to stop."
  expect caption_in(tab, framed, -4, 1).starts_with("Garden")
  expect forecast(tab) == "Day 6's storm, from the right, would take 0 tiles"
}

test "a storm strikes once, through reloads, a pause and a change of speed" {
  set_time_limit(120s)
  tab = open_with(save_at(two_gardens(), 3, 13.9))
  wait(1s)
  tab.reload()
  tab.click("Pause")
  wait(3s)
  expect time_shown(tab) == "Day 3, 14:00" and ledger(tab) == [28, 24, 0, 4] and report(tab) == ""
  tab.click("Pause")
  tab.click("Triple speed")
  wait(1500ms)
  expect time_shown(tab) == "Day 3, 16:00" and report(tab) == "1 tile fell in the storm."
  tab.reload()
  wait(1s)
  expect_one_strike(tab)
}

test "a save that's past a storm's 15:00 opens in the rain, and isn't struck" {
  tab = open_with(save_at(two_gardens(), 3, each(15.0, 16.0)))
  wait(1s)
  expect figures(tab).gardens == 4 and ledger(tab) == [28, 24, 0, 4] and report(tab) == ""
  draw(tab, [(4, 1)])
  expect tab.is_visible("Waiting for the rain to stop.")
}

test "a second tab doesn't meet the storm again, whether it opens just before or just after" {
  set_time_limit(120s)
  first = open_with(save_at(two_gardens(), 3, 14.3))
  wait(750ms)
  early: BrowserTab? = if each(true, false) { open_second_tab() } else { none }
  expect becomes_true(2s, () => report(first) != "")
  second = early else open_second_tab()
  wait(2s)
  expect report(second) == ""
  expect_one_strike(second)
}

test "a faint draft at 9 m meets the seventh goal, whenever the page is reloaded" {
  set_time_limit(120s)
  tab = open_with(without_momentum(faint_loop()))

  // These are 13:55, 14:30 and 14:55, to the nearest frame.
  if each(none, some(9750ms), some(11s), some(11750ms)) is some(stay) {
    wait(stay)
    expect report(tab) == ""
    tab.reload()
  }

  expect becomes_true(13s, () => report(tab) != "")
  expect report(tab) == "The mound held." and tab.is_visible("Every goal is met")
}
