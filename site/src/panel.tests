import test_tabs { BrowserTab, css, wait }
import ./playing { Census, caption_at, draw_first_loop, figures, ledger, new_colony, time_shown }

with test_tabs

test "the pellets add up all through the building of a loop, which feeds four more workers" {
  set_time_limit(120s)
  tab = new_colony()
  expect ledger(tab) == [28, 18, 0, 10]
  draw_first_loop(tab)
  var most_carried = 0, did_food_come_first = false
  for _ in 0..50 {
    wait(1s)
    if figures(tab) is Census { workers: 10, food_for: 11, .. } { did_food_come_first = true }
    [dug, built, carried, spare] = ledger(tab) else panic("the ledger has four figures")
    expect dug == built + carried + spare
    most_carried = max(most_carried, carried)
  }

  // There are now 9 holes, and above them 6 walls and 9 tunnels.
  expect most_carried > 0 and ledger(tab) == [9 * 4, 6 * 3 + 9 * 2, 0, 0]
  expect did_food_come_first
    and figures(tab) == Census { workers: 14, food_for: 14, gardens: 2, height: "2 m" }
}

// How far a half hour's bar rises above the chart's axis.
fn bar_height(tab: BrowserTab, hour: Int) -> F64 {
  tip = tab.attribute(css(".bar[x1='{hour * 12 + 3}']"), "y2") else panic("there's no such bar")
  0.0 - (tip.to_float() else panic("{tip} isn't a number"))
}

test "the chart and the caption agree that a chimney rises by day and sinks by night" {
  set_time_limit(120s)
  tab = new_colony()
  expect tab.is_visible("No chimney is drawing.")
  draw_first_loop(tab)
  tab.click("Triple speed")
  wait(26s)
  tab.click("Pause")

  // In the afternoon, the chimney's side is 31 degrees warmer in all than the shaft's, and at night
  // it's 15 cooler. So the night's bars are about half as long, and the longest bar is 28.
  expect bar_height(tab, 15).is_near(28.0, 1.5) and bar_height(tab, 22).is_near(-14.0, 1.5)

  draft = caption_at(tab, 2, 2).words().list().reversed()[1].to_int() else panic("there's no draft")
  expect tab.is_visible("The main chimney draws {draft} downward.")
}

test "an hour takes two seconds, unless time is paused or hurried" {
  tab = new_colony()
  wait(3s)
  expect time_shown(tab) == "Day 1, 09:00"
  tab.press("p")
  wait(6s)
  expect time_shown(tab) == "Day 1, 09:00"
  tab.click("Pause")
  tab.press("f")
  wait(10s)
  expect time_shown(tab) == "Day 2, 00:00"
}
