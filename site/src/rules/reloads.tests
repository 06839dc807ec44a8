// Whether a storm meets the seventh goal doesn't depend on reloads.
import json
import ./blueprint
import ./colony { Colony }
import ./goals { goals }
import ./saved { Saved }
import ./watching { hours_at, run_until }

// A loop of 9 m over a quarry, which is walled on each side from the given level up.
pub fn walled_loop(left_from: Int, right_from: Int) -> Text {
  var rows = List<Text>()
  for level in reverse 1..=18 {
    (left, right) =
      (if level >= left_from { "#" } else { "." }, if level >= right_from { "#" } else { "." })
    rows.push("..{left}o{if level == 18 { "o" } else { "#" }}o{right}")
  }

  quarry = "o".repeat(41)
  rows += ["-", "...o.o.", "...o.o.", "...ooo.", "...o...", quarry, quarry, quarry]
  rows.join("\n")
}

// Its draft at 9 m is as faint as can be when day 3's storm strikes.
pub fn faint_loop() -> Colony {
  Colony(blueprint.build(walled_loop(8, 5)), hours: hours_at(3, 9.0), goals_met: 6)
}

fn reloaded(colony: Colony) -> Colony {
  json.decode<Saved>(json.encode(Saved.of(colony))).restore() else panic("it wasn't restored")
}

test "a faint draft meets the seventh goal, with or without a reload" {
  var colony = faint_loop()
  if each(none, some(13.0 + 55.0 / 60.0), some(14.5), some(14.0 + 55.0 / 60.0)) is some(hour) {
    run_until(edit colony, 3, hour)
    colony = reloaded(colony)
  }

  run_until(edit colony, 3, 15.1)
  expect colony.last_strike?.fallen.size == 0 and goals[6].is_met(colony)
}
