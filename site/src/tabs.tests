// A colony that's open in two tabs, and a page that has missed the other's save.
import test_tabs { becomes_true, wait }
import ./playing {
  caption_in, draw, having_built, names_at, new_colony, open_second_tab, open_with, stored_colony,
  time_shown,
}
import ./rules/mounds
import ./rules/restoring { save_of }
import ./sample_saves { good_save, refused_save }

with test_tabs

test "of two tabs, one pauses and follows the other, so that neither loses the other's work" {
  set_time_limit(120s)
  first = new_colony()
  second = open_second_tab()
  draw(second, [(4, -4)])
  wait(500ms)
  expect first.attribute("Pause", "aria-pressed") == "true"
  draw(first, [(-4, -4)])
  wait(4s)
  for tab in [first, second] {
    expect names_at(tab, [(4, -4), (-4, -4)]) == ["Planned tunnel", "Planned tunnel"]
  }
}

test "a tab that follows another shows the same draft" {
  set_time_limit(120s)
  first = new_colony()
  first.click("Draw it for me")
  expect becomes_true(70s, () => time_shown(first) == "Day 2, 15:00")
  second = open_second_tab()
  second.click("Pause")
  wait(500ms)
  expect first.is_visible("Paused, since your colony is open in another tab.")

  framed = having_built(mounds.first_loop)
  chimney = caption_in(first, framed, 2, 2)
  expect chimney.starts_with("Chimney") and chimney.ends_with("draft 46 in, 46 out")
  expect caption_in(second, framed, 2, 2) == chimney
  for tab in [first, second] { expect tab.is_visible("The main chimney draws 46 upward.") }
}

test "a tab that's visiting the grown mound comes home to what another tab has drawn" {
  set_time_limit(120s)
  first = new_colony()
  first.click("Grown mound")
  second = open_second_tab()
  draw(second, [(4, -4)])
  wait(500ms)
  first.click("Back to your colony")
  wait(500ms)
  expect names_at(first, [(4, -4)]) == ["Planned tunnel"]
}

test "the tab that the player sets going is the one that runs" {
  set_time_limit(120s)
  button = each("Pause", "Back to your colony")
  first = new_colony()
  if button != "Pause" { first.click("Grown mound") }
  second = open_second_tab()
  draw(second, [(4, -4)])
  wait(2s)
  first.click(button)
  wait(4s)
  expect first.attribute("Pause", "aria-pressed") == "false"
  expect second.attribute("Pause", "aria-pressed") == "true"
}

test "closing a tab that only follows doesn't disturb the one that runs" {
  set_time_limit(120s)
  first = new_colony()
  second = open_second_tab()
  draw(second, [(4, -4)])
  wait(1s)
  saved = second.stored(:local, "colony")
  first.hide()
  first.close()
  wait(500ms)
  expect second.stored(:local, "colony") == saved
  expect second.attribute("Pause", "aria-pressed") == "false"
}

// It has fewer goals than `good_save`, and an earlier clock than any colony that has been played.
fn restarted_save() -> Text { save_of(mounds.founding()) }

type Deed = come_back | play_on | draw_tile | pause | change_mound | close

test "whatever a page does after missing a save, it doesn't put its own colony over that one" {
  set_time_limit(120s)
  (state, deed) = (each("running", "paused", "visiting"), each(Deed.all))
  tab = open_with(good_save())
  wait(500ms)
  if state == "paused" { tab.click("Pause") }
  if state == "visiting" { tab.click("Grown mound") }
  if deed == :come_back { tab.hide() }
  tab.store(:local, "colony", restarted_save(), is_heard: false)
  match deed {
    :come_back => tab.show()
    :play_on => wait(3s)
    :draw_tile => draw(tab, [(4, -4)])
    :pause => tab.click("Pause")
    :change_mound =>
      tab.click(if state == "visiting" { "Back to your colony" } else { "Grown mound" })
    :close => tab.reload()
  }

  wait(500ms)
  expect stored_colony(tab).goals_met == 0
  if deed == :come_back {
    if state == "visiting" { tab.click("Back to your colony") }
    expect tab.is_visible("Goal 1 of 7")
  }
}

test "starting over replaces even a save that the page has missed" {
  tab = new_colony()
  tab.click("Start over")
  tab.store(:local, "colony", good_save(), is_heard: false)
  tab.click("Abandon it")
  tab.reload()
  expect tab.is_visible("Goal 1 of 7")
}

test "a page that has missed no colony runs on when it comes back, even if it couldn't save" {
  set_time_limit(120s)
  tab = new_colony()
  is_full = each(false, true)
  tab.set_storage_full(is_full)
  draw(tab, [(4, -4)])
  tab.hide()
  if not is_full {
    tab.store(:local, "colony", each(none, some(refused_save())), is_heard: false)
  }

  tab.show()
  wait(4s)
  expect tab.attribute("Pause", "aria-pressed") == "false"
  expect names_at(tab, [(4, -4)]) == ["Planned tunnel"]
}
