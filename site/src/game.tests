import test_tabs { BrowserTab, becomes_true, css, open_tab, wait }
import ./playing {
  caption_in, draw, figures, forecast, having_built, ledger, names_at, new_colony, open_second_tab,
  open_with, pellets_dug, report, save_at, stored_colony, time_shown,
}
import ./rules/blueprint { heap_cell }
import ./rules/grid { spot }
import ./rules/restoring { save_of, without_momentum }
import ./rules/turrets { faint_loop }

with test_tabs

test "a reload keeps the tunnels, the time, and a plan that has only just been drawn" {
  tab = new_colony()
  draw(tab, [(-3, -2), (-4, -2)])
  wait(10s)
  draw(tab, [(4, -4)])
  tab.reload()
  wait(250ms)
  expect names_at(tab, [(-4, -2), (4, -4)]) == ["Tunnel", "Planned tunnel"]
  expect pellets_dug(tab) == 36 and time_shown(tab) == "Day 1, 12:00"
}

test "the workers' progress is saved without the player doing anything" {
  tab = new_colony()
  draw(tab, [(-3, -2)])
  wait(10s)

  // A reload would save by itself, but a browser that crashes gives no such warning.
  expect pellets_dug(open_tab("/")) == 32
  tab.reload()
  expect pellets_dug(tab) == 32
}

test "drawing on the grown mound never overwrites the player's own" {
  tab = new_colony()
  tab.click("Grown mound")
  draw(tab, [(4, -4)])
  wait(4s)
  tab.reload()
  expect figures(tab).height == "1 m"
}

test "of two tabs, one pauses and follows the other, so that neither loses the other's work" {
  set_time_limit(120s)
  first = new_colony()
  second = open_second_tab()
  draw(second, [(4, -4)])
  wait(500ms)
  expect first.attribute("Pause", "aria-pressed") == "true"
  draw(first, [(-4, -4)])
  wait(4s)
  for tab in [first, second] {
    expect names_at(tab, [(4, -4), (-4, -4)]) == ["Planned tunnel", "Planned tunnel"]
  }
}

test "a tab that follows another shows the same draft" {
  set_time_limit(120s)
  first = new_colony()
  first.click("Draw it for me")
  expect becomes_true(70s, () => time_shown(first) == "Day 2, 15:00")
  second = open_second_tab()
  second.click("Pause")
  wait(500ms)
  expect first.is_visible("Paused, since your colony is open in another tab.")

  framed = having_built(mounds.first_loop)
  chimney = caption_in(first, framed, 2, 2)
  expect chimney.starts_with("Chimney") and chimney.ends_with("draft 46 in, 46 out")
  expect caption_in(second, framed, 2, 2) == chimney
  for tab in [first, second] { expect tab.is_visible("The main chimney draws 46 upward.") }
}

test "the game goes on when it can't save, and says so" {
  tab = new_colony()
  tab.set_storage_full(true)
  draw(tab, [(-3, -2)])
  wait(6s)
  expect tab.is_visible("This browser isn't saving your colony.") and pellets_dug(tab) == 32
}

// The loop is broken before the reload, or else the goal would simply be met again.
test "a goal stays met after a reload, though its draft has gone" {
  set_time_limit(120s)
  tab = new_colony()
  tab.click("Draw it for me")
  tab.click("Triple speed")
  expect becomes_true(15s, () => tab.is_visible("Goal 2 of 7"))
  wait(3s)
  tab.click("Erase")
  draw(tab, [(2, 4)])
  wait(8s)
  expect tab.is_visible("No chimney is drawing.")
  tab.reload()
  wait(500ms)
  expect tab.texts(css(".guide h3")) == ["Raise 18 workers"]
}

test "a tab that's visiting the grown mound comes home to what another tab has drawn" {
  set_time_limit(120s)
  first = new_colony()
  first.click("Grown mound")
  second = open_second_tab()
  draw(second, [(4, -4)])
  wait(500ms)
  first.click("Back to your colony")
  wait(500ms)
  expect names_at(first, [(4, -4)]) == ["Planned tunnel"]
}

test "a colony that's left paused comes back as it was left" {
  tab = new_colony()
  tab.click("Triple speed")
  wait(2s)
  tab.click("Pause")
  wait(10s)
  expect time_shown(tab) == "Day 1, 10:00"
  tab.reload()
  expect time_shown(tab) == "Day 1, 10:00"
}

test "the tab that the player sets going is the one that runs" {
  set_time_limit(120s)
  button = each("Pause", "Back to your colony")
  first = new_colony()
  if button != "Pause" { first.click("Grown mound") }
  second = open_second_tab()
  draw(second, [(4, -4)])
  wait(2s)
  first.click(button)
  wait(4s)
  expect first.attribute("Pause", "aria-pressed") == "false"
  expect second.attribute("Pause", "aria-pressed") == "true"
}

// This leaves out the carried and spare pellets, since a reload puts the one with the other.
fn progress_shown(tab: BrowserTab) -> List<Text> {
  tab.texts(css(".clock span, .guide h3, .figures dd")) + tab.texts(css(".ledger span"))[..2]
}

test "whenever and however the player leaves, the colony comes back as it was last shown" {
  set_time_limit(120s)
  tab = new_colony()
  tab.click("Draw it for me")
  way = each("reload", "pause", "hide")
  for stay in [1s, 2500ms, 4s] {
    tab.click("Triple speed")
    wait(stay)
    if way == "pause" { tab.click("Pause") }
    if way == "hide" { tab.hide() }
    shown = progress_shown(tab)
    tab.reload()
    expect progress_shown(tab) == shown
    tab.show()
  }
}

test "closing a tab that only follows doesn't disturb the one that runs" {
  set_time_limit(120s)
  first = new_colony()
  second = open_second_tab()
  draw(second, [(4, -4)])
  wait(1s)
  saved = second.stored(:local, "colony")
  first.hide()
  first.close()
  wait(500ms)
  expect second.stored(:local, "colony") == saved
  expect second.attribute("Pause", "aria-pressed") == "false"
}

const notice = "Your saved colony couldn't be opened."
const question = "Replace the colony that couldn't be opened?"

// Its second goal tells it from a new colony.
fn good_save() -> Text {
  var played = mounds.founding()
  played.meet_goal()
  save_of(played)
}

fn cut_off_save() -> Text { good_save().first_bytes(good_save().size / 2) }

// The top wall's pellets have been moved to the heap.
fn refused_save() -> Text { good_save().replace(",{spot(0, 2)}]", ",{heap_cell}]") }

test "a save that can't be opened is reported, and outlasts all but agreeing to replace it" {
  set_time_limit(120s)
  text = each(cut_off_save(), refused_save(), `{"tiles": 7}`, "null", "")
  tab = open_with(text)
  expect tab.is_visible(notice) and figures(tab).height == "8 m"
  draw(tab, [(3, 1), (3, 3)])
  wait(4s)
  tab.click("Pause")
  wait(10s)
  tab.hide()
  tab.show()
  tab.reload()
  expect tab.is_visible(notice) and tab.stored(:local, "colony") == text
}

test "a new colony replaces a save that can't be opened only if the player agrees" {
  set_time_limit(120s)
  text = each(refused_save(), `{"tiles": 7}`)
  tab = open_with(text)
  tab.click("Start your own colony")
  wait(4s)
  expect tab.is_visible(question)
  each(tab.click("Cancel"), tab.press("escape"))
  expect not tab.is_visible(question) and figures(tab).height == "8 m"
  expect tab.is_visible(notice) and tab.stored(:local, "colony") == text

  tab.click("Start your own colony")
  tab.click("Replace it")
  expect ledger(tab) == [28, 18, 0, 10] and not tab.is_visible(notice)
  tab.reload()
  expect ledger(tab) == [28, 18, 0, 10] and not tab.is_visible(notice)
}

test "when another tab saves a good colony, the notice and the question go" {
  tab = open_with(cut_off_save())
  if each(false, true) { tab.click("Start your own colony") }
  tab.store(:local, "colony", good_save())
  wait(500ms)
  expect not tab.is_visible(notice) and not tab.is_visible(question)
  expect tab.stored(:local, "colony") == good_save()
  tab.click("Back to your colony")
  expect tab.is_visible("Goal 2 of 7") and not tab.is_visible(question)
}

test "of two tabs that are asking, the second leads to the colony that the first starts" {
  set_time_limit(120s)
  (first, second) = (open_with(cut_off_save()), open_second_tab())
  for tab in [first, second] { tab.click("Start your own colony") }
  first.click("Replace it")
  first.click("Draw it for me")
  wait(500ms)
  second.click("Back to your colony")
  expect second.is_disabled("Draw it for me")
}

test "until a tab has played, its notice follows whatever is saved" {
  tab = open_second_tab()
  for text in [cut_off_save(), good_save(), refused_save()] {
    tab.store(:local, "colony", text)
    wait(500ms)
    expect tab.is_visible(notice) == (text != good_save())
  }

  tab.click("Start your own colony")
  expect tab.is_visible(question)
  tab.store(:local, "colony", none)
  wait(500ms)
  expect not tab.is_visible(notice) and not tab.is_visible(question)
}

test "a tab that has a colony goes on saving it, whatever is saved meanwhile" {
  tab = new_colony()
  is_away = each(false, true)
  if is_away { tab.click("Grown mound") }
  tab.store(:local, "colony", each(cut_off_save(), refused_save()))
  wait(500ms)
  expect not tab.is_visible(notice)
  if is_away { tab.click("Back to your colony") }
  wait(4s)
  expect ledger(open_tab("/")) == [28, 18, 0, 10]
}

test "a first visit has no notice and no question" {
  tab = open_tab("/")
  expect not tab.is_visible(notice)
  tab.click("Start your own colony")
  expect ledger(tab) == [28, 18, 0, 10] and not tab.is_visible(question)
}

// Day 3's storm takes the outer garden. If it struck twice, it would take the inner one too.
fn two_gardens() -> Colony { having_built("gg.........\n-") }

fn expect_one_strike(tab: BrowserTab) {
  framed = two_gardens()
  expect figures(tab).gardens == 3 and ledger(tab)[..2] == [28, 21]
  expect caption_in(tab, framed, -5, 1) == "Planned garden · Waiting for the rain to stop."
  expect caption_in(tab, framed, -4, 1).starts_with("Garden")
  expect forecast(tab) == "Day 6's storm, from the right, would take 0 tiles"
}

test "a storm strikes once, through reloads, a pause and a change of speed" {
  set_time_limit(120s)
  tab = open_with(save_at(two_gardens(), 3, 13.9))
  wait(1s)
  tab.reload()
  tab.click("Pause")
  wait(3s)
  expect time_shown(tab) == "Day 3, 14:00" and ledger(tab) == [28, 24, 0, 4] and report(tab) == ""
  tab.click("Pause")
  tab.click("Triple speed")
  wait(1500ms)
  expect time_shown(tab) == "Day 3, 16:00" and report(tab) == "1 tile fell in the storm."
  tab.reload()
  wait(1s)
  expect_one_strike(tab)
}

test "a save that's past a storm's 15:00 opens in the rain, and isn't struck" {
  tab = open_with(save_at(two_gardens(), 3, each(15.0, 16.0)))
  wait(1s)
  expect figures(tab).gardens == 4 and ledger(tab) == [28, 24, 0, 4] and report(tab) == ""
  draw(tab, [(4, 1)])
  expect tab.is_visible("Waiting for the rain to stop.")
}

test "a second tab doesn't meet the storm again, whether it opens just before or just after" {
  set_time_limit(120s)
  first = open_with(save_at(two_gardens(), 3, 14.3))
  wait(750ms)
  early: BrowserTab? = if each(true, false) { open_second_tab() } else { none }
  expect becomes_true(2s, () => report(first) != "")
  second = early else open_second_tab()
  wait(2s)
  expect report(second) == ""
  expect_one_strike(second)
}

// It has fewer goals than `good_save`, and an earlier clock than any colony that has been played.
fn restarted_save() -> Text { save_of(mounds.founding()) }

type Deed = come_back | play_on | draw_tile | pause | change_mound | close

test "whatever a page does after missing a save, it doesn't put its own colony over that one" {
  set_time_limit(120s)
  (state, deed) = (each("running", "paused", "visiting"), each(Deed.all))
  tab = open_with(good_save())
  wait(500ms)
  if state == "paused" { tab.click("Pause") }
  if state == "visiting" { tab.click("Grown mound") }
  if deed == :come_back { tab.hide() }
  tab.store(:local, "colony", restarted_save(), is_heard: false)
  match deed {
    :come_back => tab.show()
    :play_on => wait(3s)
    :draw_tile => draw(tab, [(4, -4)])
    :pause => tab.click("Pause")
    :change_mound =>
      tab.click(if state == "visiting" { "Back to your colony" } else { "Grown mound" })
    :close => tab.reload()
  }

  wait(500ms)
  expect stored_colony(tab).goals_met == 0
  if deed == :come_back {
    if state == "visiting" { tab.click("Back to your colony") }
    expect tab.is_visible("Goal 1 of 7")
  }
}

test "starting over replaces even a save that the page has missed" {
  tab = new_colony()
  tab.click("Start over")
  tab.store(:local, "colony", good_save(), is_heard: false)
  tab.click("Abandon it")
  tab.reload()
  expect tab.is_visible("Goal 1 of 7")
}

test "a page that has missed no colony runs on when it comes back, even if it couldn't save" {
  set_time_limit(120s)
  tab = new_colony()
  is_full = each(false, true)
  tab.set_storage_full(is_full)
  draw(tab, [(4, -4)])
  tab.hide()
  if not is_full {
    tab.store(:local, "colony", each(none, some(refused_save())), is_heard: false)
  }

  tab.show()
  wait(4s)
  expect tab.attribute("Pause", "aria-pressed") == "false"
  expect names_at(tab, [(4, -4)]) == ["Planned tunnel"]
}

test "a faint draft at 9 m meets the seventh goal, whenever the page is reloaded" {
  set_time_limit(120s)
  tab = open_with(without_momentum(faint_loop()))

  // These are 13:55, 14:30 and 14:55, to the nearest frame.
  if each(none, some(9750ms), some(11s), some(11750ms)) is some(stay) {
    wait(stay)
    expect report(tab) == ""
    tab.reload()
  }

  expect becomes_true(13s, () => report(tab) != "")
  expect report(tab) == "The mound held." and tab.is_visible("Every goal is met")
}
