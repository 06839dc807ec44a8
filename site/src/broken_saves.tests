// What the page does with a save that it can't open.
import test_tabs { open_tab, wait }
import ./playing { draw, figures, ledger, new_colony, open_second_tab, open_with }
import ./sample_saves { cut_off_save, good_save, refused_save }

with test_tabs

const notice = "Your saved colony couldn't be opened."
const question = "Replace the colony that couldn't be opened?"

test "a save that can't be opened is reported, and outlasts all but agreeing to replace it" {
  set_time_limit(120s)
  text = each(cut_off_save(), refused_save(), `{"tiles": 7}`, "null", "")
  tab = open_with(text)
  expect tab.is_visible(notice) and figures(tab).height == "8 m"
  draw(tab, [(3, 1), (3, 3)])
  wait(4s)
  tab.click("Pause")
  wait(10s)
  tab.hide()
  tab.show()
  tab.reload()
  expect tab.is_visible(notice) and tab.stored(:local, "colony") == text
}

test "a new colony replaces a save that can't be opened only if the player agrees" {
  set_time_limit(120s)
  text = each(refused_save(), `{"tiles": 7}`)
  tab = open_with(text)
  tab.click("Start your own colony")
  wait(4s)
  expect tab.is_visible(question)
  each(tab.click("Cancel"), tab.press("escape"))
  expect not tab.is_visible(question) and figures(tab).height == "8 m"
  expect tab.is_visible(notice) and tab.stored(:local, "colony") == text

  tab.click("Start your own colony")
  tab.click("Replace it")
  expect ledger(tab) == [28, 18, 0, 10] and not tab.is_visible(notice)
  tab.reload()
  expect ledger(tab) == [28, 18, 0, 10] and not tab.is_visible(notice)
}

test "when another tab saves a good colony, the notice and the question go" {
  tab = open_with(cut_off_save())
  if each(false, true) { tab.click("Start your own colony") }
  tab.store(:local, "colony", good_save())
  wait(500ms)
  expect not tab.is_visible(notice) and not tab.is_visible(question)
  expect tab.stored(:local, "colony") == good_save()
  tab.click("Back to your colony")
  expect tab.is_visible("Goal 2 of 7") and not tab.is_visible(question)
}

test "of two tabs that are asking, the second leads to the colony that the first starts" {
  set_time_limit(120s)
  (first, second) = (open_with(cut_off_save()), open_second_tab())
  for tab in [first, second] { tab.click("Start your own colony") }
  first.click("Replace it")
  first.click("Draw it for me")
  wait(500ms)
  second.click("Back to your colony")
  expect second.is_disabled("Draw it for me")
}

test "until a tab has played, its notice follows whatever is saved" {
  tab = open_second_tab()
  for text in [cut_off_save(), good_save(), refused_save()] {
    tab.store(:local, "colony", text)
    wait(500ms)
    expect tab.is_visible(notice) == (text != good_save())
  }

  tab.click("Start your own colony")
  expect tab.is_visible(question)
  tab.store(:local, "colony", none)
  wait(500ms)
  expect not tab.is_visible(notice) and not tab.is_visible(question)
}

test "a tab that has a colony goes on saving it, whatever is saved meanwhile" {
  tab = new_colony()
  is_away = each(false, true)
  if is_away { tab.click("Grown mound") }
  tab.store(:local, "colony", each(cut_off_save(), refused_save()))
  wait(500ms)
  expect not tab.is_visible(notice)
  if is_away { tab.click("Back to your colony") }
  wait(4s)
  expect ledger(open_tab("/")) == [28, 18, 0, 10]
}

test "a first visit has no notice and no question" {
  tab = open_tab("/")
  expect not tab.is_visible(notice)
  tab.click("Start your own colony")
  expect ledger(tab) == [28, 18, 0, 10] and not tab.is_visible(question)
}
