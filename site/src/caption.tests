import test_tabs
import ./playing { caption_at, paused_colony }

with test_tabs

test "the caption reads the open air, a wall and the queen's cell" {
  tab = paused_colony()
  expect caption_at(tab, 4, 3) == "Open air · 1.5 m up"
  expect caption_at(tab, 0, 1) == "Wall · the rings show where its pellets were dug"
  queen = caption_at(tab, 0, -2)
  expect queen.starts_with("Queen's cell")
  expect queen.ends_with("27 °C · no draft · can't be built on")
}
