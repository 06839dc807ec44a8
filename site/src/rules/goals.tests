import ./blueprint
import ./mounds
import ./restoring { opened, save_of, without_momentum }
import ./turrets { cathedral }
import ./watching { hours_at, run_until }

test "the game can be won from its first chamber, with the goals in order" {
  set_time_limit(120s)
  var colony = mounds.founding()
  colony.plan_drawing(cathedral)
  expect not goals.any(goal => goal.is_met(colony))
  for goal in goals {
    while not goal.is_met(colony) {
      colony.advance(1.0)
      expect colony.weather.day() <= 10
    }

    colony.meet_goal()
  }
}

test "a height only counts if the air moves up there" {
  // The grown mound is 16 tiles high, and the top one is a wall.
  expect goals[4].tally(goals[4].progress(mounds.grown())) == "7.5 m of 9 m"
}

test "a still garden and a blind chimney count for nothing, and unfed workers still count" {
  var colony = Colony(blueprint.build(".o.\n.o.\n---\n.o.\n.o.\n.og"), worker_count: 17)
  colony.advance(5.0)
  expect colony.gardens.crops.size == 1 and colony.height() == 2
  expect goals.map(goal => goal.progress(colony)) == [0, 17, 17, 0, 0, 17, 0]
  expect not goals.any(goal => goal.is_met(colony))
}

fn before_storm(drawing: Str, hour: F64 = 14.0, goals_met: Int = 6) -> Colony {
  Colony(blueprint.build(drawing), hours: hours_at(3, hour), goals_met: goals_met)
}

test "the last goal is met by a storm, even in the first moment after a reload" {
  var played = before_storm(cathedral, hour: 13.0)
  run_until(edit played, 3, each(14.0, 14.9999))
  var colony = opened(each(save_of(played), without_momentum(played)))
  expect not goals[6].is_met(colony)
  run_until(edit colony, 3, 15.001)
  expect goals[6].is_met(colony)
}

test "a storm doesn't count if it takes a tile, or there's no draft at 9 m" {
  (top, fallen) = each((".ooooo#", 1), ("#o###o#", 0))
  var colony = before_storm(cathedral.replace(".......#ooooo#.......", ".......{top}......."))
  run_until(edit colony, 3, 15.1)
  expect colony.last_strike?.fallen.size == fallen and colony.height() == 18
  expect goals[4].is_met(colony) == (fallen == 1)
  expect not goals[6].is_met(colony)
}

test "a storm doesn't count if it came before the sixth goal" {
  var colony = before_storm(cathedral, goals_met: 5)
  run_until(edit colony, 3, 15.1)
  colony.meet_goal()
  expect not goals[6].is_met(colony)
  run_until(edit colony, 6, 15.1)
  expect goals[6].is_met(colony)
}
