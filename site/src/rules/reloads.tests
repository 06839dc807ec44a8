// Whether a storm meets the seventh goal doesn't depend on reloads.
import random { Rng }
import ./airing { set_freshness }
import ./blueprint
import ./colony { Colony }
import ./goals { goals, meet_next_goal }
import ./restoring { reloaded }
import ./turrets { cathedral, faint_loop, walled_loop }
import ./watching { hours_at, run_until }

test "a faint draft meets the seventh goal, with or without a reload" {
  var colony = faint_loop()
  if each(none, some(13.0 + 55.0 / 60.0), some(14.5), some(14.0 + 55.0 / 60.0)) is some(hour) {
    run_until(edit colony, 3, hour)
    colony = reloaded(colony)
  }

  run_until(edit colony, 3, 15.1)
  expect colony.last_strike?.fallen.size == 0 and goals[6].is_met(colony)
}

// Plays as the page does, with frames of one length, and meets any goal that's due after each.
fn play_until(edit colony: Colony, hour: F64, frame: F64) {
  while colony.weather.hours < hours_at(3, hour) {
    colony.advance(frame)
    _ = meet_next_goal(edit colony)
  }
}

// A reload ends triple speed, and the frames fall differently after it.
fn any_frame(edit rng: Rng) -> F64 { 0.015 + 0.1 * rng.float() }

fn drafts(colony: Colony) -> List<Int> {
  colony.air.pockets.map(pocket => colony.air.draft_at(pocket.cell))
}

// A draft that's out by one could decide the goal for some mound, so none may be.
test "a storm finds the same draft in every tile, whatever reloads came before it" (seed: Int) {
  set_time_limit(120s)
  var rng = random.new(seed)
  drawing = if rng.chance(0.3) {
    cathedral
  } else {
    walled_loop(1 + rng.below(19), 1 + rng.below(19))
  }

  // Its air starts cold and still, like that of a mound which has only just been finished.
  start = 11.0 + 3.9 * rng.float()
  var played = Colony(blueprint.build(drawing), hours: hours_at(3, start), goals_met: 6)
  var resumed = copy played
  for hour in List.filled_by(3, _ => start + (14.9 - start) * rng.float()).sorted() {
    play_until(edit resumed, hour, any_frame(edit rng))
    resumed = reloaded(resumed)
  }

  play_until(edit played, 14.9, any_frame(edit rng))
  run_until(edit played, 3, 15.001)
  run_until(edit resumed, 3, 15.001)
  expect resumed.last_strike?.breathing_height == played.last_strike?.breathing_height
  expect drafts(resumed) == drafts(played) and resumed.air.warmth == played.air.warmth
}

test "a reload that ends triple speed doesn't win the seventh goal" {
  var played = Colony(blueprint.build(walled_loop(19, 11)), hours: hours_at(3, 9.0), goals_met: 6)
  play_until(edit played, 13.0, 0.05)
  var resumed = reloaded(played)
  play_until(edit played, 15.0, 0.05)
  play_until(edit resumed, 15.0, 1.0 / 60.0)
  expect resumed.last_strike?.breathing_height == played.last_strike?.breathing_height
}

test "a reload doesn't put the sixth goal off until after the storm" {
  chambers = blueprint.read_drawing(cathedral).filter(((_, tile)) => tile == :garden)
  var colony = Colony(
    blueprint.build(cathedral),
    worker_count: 119,
    crops: Map.of(chambers, ((cell, _)) => (cell, 1.0)),
    hours: hours_at(3, 14.25),
    goals_met: 5,
  )
  for (cell, _) in chambers { set_freshness(edit colony, cell, 1.0) }
  play_until(edit colony, 14.7, 0.05)
  expect colony.workers.size == 119
  if each(false, true) { colony = reloaded(colony) }
  play_until(edit colony, 15.0, 0.05)
  expect colony.goals_met == 7
}
