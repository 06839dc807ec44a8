import test_tabs { BrowserTab, css, wait }
import ./playing { caption_at, draw, new_colony }

with test_tabs

fn warning(tab: BrowserTab) -> Text { tab.texts(css(".standstill p")).join("") }

test "the page says when the pellets have run out, until more are dug" {
  tab = new_colony()
  draw(tab, [(2, 1), (2, 4), (-2, 4)])
  expect warning(tab) == ""
  wait(15s)
  expect warning(tab).starts_with("Out of pellets.")
  draw(tab, [(-3, -2), (-4, -2)])
  wait(15s)
  expect warning(tab) == "" and caption_at(tab, -2, 4).starts_with("Chimney")
}

test "the page says why a plan can't be worked on" {
  (tool, cell, words) = each(
    ("Wall", (0, 5), "That's above the workers' reach."),
    ("Wall", (4, 3), "The workers can't get there."),
    ("Tunnel", (4, -4), "The workers can't get there."),
    ("Erase", (0, 1), "That holds up more of the mound."),
  )
  tab = new_colony()
  tab.click(tool)
  draw(tab, [cell])
  expect warning(tab).starts_with(words) and caption_at(tab, cell.0, cell.1).contains(words)
}

test "the first chamber is stuffy, and feeds nobody" {
  tab = new_colony()
  wait(20s)
  facts = caption_at(tab, 1, -2).split_text(" · ").list().map(fact => "{fact}")
  expect facts[0] == "Garden" and (facts[1].cut('%').0.to_int() else 100) < 15
  expect facts[2..] == ["27 °C", "no draft", "feeds 0 of 4 workers"]

  // Seven holes gave 28 pellets, and six walls took 18.
  expect caption_at(tab, -7, 1) == "Spoil heap · 10 spare pellets · can't be built on"
}
