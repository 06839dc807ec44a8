// Mounds of 9 m, which several files of tests share.
import ./blueprint
import ./colony { Colony }
import ./watching { hours_at }

// Three turrets that are walled against storms, with a quarry under them.
pub const cathedral = """
  .............#ooooo#.............
  .............#o#o#o#.............
  .............#o#o#o#.............
  .............#o#o#o#.............
  .............#o#o#o#.............
  .............#o#o#o#.............
  .............#o#o#o#.............
  .............#o#o#o#.............
  ..............o#o#o..............
  ..............o#o#o..............
  ..............o#o#o..............
  ..............o#o#o..............
  ..............o#o#o..............
  ..............o#o#o..............
  .#ooooo#.....#ooooo#...#ooooo#...
  ..o#o#o.......o#o#o.....o#o#o....
  ..o#o#o.......o#o#o.....o#o#o....
  ..o#o#o.......o#o#o.....o#o#o....
  ---------------------------------
  ..g.g.g.......g.g.g.....g.g.g....
  ..g.g.g.......g.g.g.....g.g.g....
  ..ggggg.......ggogg.....ggggg....
  ................o................
  ooooooooooooooooooooooooooooooooo
  ooooooooooooooooooooooooooooooooo
  ooooooooooooooooooooooooooooooooo
  """

// A loop of 9 m over a quarry, which is walled on each side from the given level up.
pub fn walled_loop(left_from: Int, right_from: Int) -> Text {
  var rows = List<Text>()
  for level in reverse 1..=18 {
    (left, right) =
      (if level >= left_from { "#" } else { "." }, if level >= right_from { "#" } else { "." })
    rows.push("..{left}o{if level == 18 { "o" } else { "#" }}o{right}")
  }

  quarry = "o".repeat(41)
  rows += ["-", "...o.o.", "...o.o.", "...ooo.", "...o...", quarry, quarry, quarry]
  rows.join("\n")
}

// Its draft at 9 m is as faint as can be when day 3's storm strikes.
pub fn faint_loop() -> Colony {
  Colony(blueprint.build(walled_loop(8, 5)), hours: hours_at(3, 9.0), goals_met: 6)
}
