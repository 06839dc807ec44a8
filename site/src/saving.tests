// What's saved, and what a reload brings back.
import test_tabs { BrowserTab, becomes_true, css, open_tab, wait }
import ./playing { draw, figures, ledger, names_at, new_colony, pellets_dug, time_shown }

with test_tabs

test "a reload keeps the tunnels, the time, and a plan that has only just been drawn" {
  tab = new_colony()
  draw(tab, [(-3, -2), (-4, -2)])
  wait(10s)
  draw(tab, [(4, -4)])
  tab.reload()
  wait(250ms)
  expect names_at(tab, [(-4, -2), (4, -4)]) == ["Tunnel", "Planned tunnel"]
  expect pellets_dug(tab) == 36 and time_shown(tab) == "Day 1, 12:00"
}

test "the workers' progress is saved without the player doing anything" {
  tab = new_colony()
  draw(tab, [(-3, -2)])
  wait(10s)

  // A reload would save by itself, but a browser that crashes gives no such warning.
  expect pellets_dug(open_tab("/")) == 32
  tab.reload()
  expect pellets_dug(tab) == 32
}

test "drawing on the grown mound never overwrites the player's own" {
  tab = new_colony()
  tab.click("Grown mound")
  draw(tab, [(4, -4)])
  wait(4s)
  tab.reload()
  expect figures(tab).height == "1 m"
}

test "the game goes on when it can't save, and says so" {
  tab = new_colony()
  tab.set_storage_full(true)
  draw(tab, [(-3, -2)])
  wait(6s)
  expect tab.is_visible("This browser isn't saving your colony.") and pellets_dug(tab) == 32
}

// The loop is broken before the reload, or else the goal would simply be met again.
test "a goal stays met after a reload, though its draft has gone" {
  set_time_limit(120s)
  tab = new_colony()
  tab.click("Draw it for me")
  tab.click("Triple speed")
  expect becomes_true(15s, () => tab.is_visible("Goal 2 of 7"))
  wait(3s)
  tab.click("Erase")
  draw(tab, [(2, 4)])
  wait(8s)
  expect tab.is_visible("No chimney is drawing.")
  tab.reload()
  wait(500ms)
  expect tab.texts(css(".guide h3")) == ["Raise 18 workers"]
}

test "a colony that's left paused comes back as it was left" {
  tab = new_colony()
  tab.click("Triple speed")
  wait(2s)
  tab.click("Pause")
  wait(10s)
  expect time_shown(tab) == "Day 1, 10:00"
  tab.reload()
  expect time_shown(tab) == "Day 1, 10:00"
}

// This leaves out the carried and spare pellets, since a reload puts the one with the other.
fn progress_shown(tab: BrowserTab) -> List<Text> {
  tab.texts(css(".clock span, .guide h3, .figures dd")) + tab.texts(css(".ledger span"))[..2]
}

test "whenever and however the player leaves, the colony comes back as it was last shown" {
  set_time_limit(120s)
  tab = new_colony()
  tab.click("Draw it for me")
  way = each("reload", "pause", "hide")
  for stay in [1s, 2500ms, 4s] {
    tab.click("Triple speed")
    wait(stay)
    if way == "pause" { tab.click("Pause") }
    if way == "hide" { tab.hide() }
    shown = progress_shown(tab)
    tab.reload()
    expect progress_shown(tab) == shown
    tab.show()
  }
}
