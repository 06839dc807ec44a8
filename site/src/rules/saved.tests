import random
import ./blueprint
import ./earth { Ledger, Place }
import ./goals { goals }
import ./grid { spot }
import ./mounds
import ./restoring { reloaded, restored, without_momentum }
import ./scribbling { scribble }
import ./turrets { cathedral }

test "a busy colony comes back as it was, but with its loads on the heap" {
  var colony = mounds.founding()
  colony.plan_drawing(mounds.first_loop)
  colony.advance(6.0)
  colony.draw([spot(-1, 1)], :sky)
  before = colony.works.earth.ledger()
  expect before.carried > 0

  back = reloaded(colony)
  expect back.works.earth.tiles == colony.works.earth.tiles
    and back.works.plans == colony.works.plans
  expect back.works.earth.pellets_at(spot(1, 1)) == colony.works.earth.pellets_at(spot(1, 1))
  expect back.works.earth.ledger()
    == Ledger { ..before, carried: 0, spare: before.spare + before.carried }
  expect back.gardens == colony.gardens and back.weather == colony.weather
}

test "a large colony keeps its workers and its air" {
  colony = mounds.grown()
  back = reloaded(colony)
  expect back.workers.size == colony.workers.size
  expect back.air.percent_fresh(spot(0, 3)) == colony.air.percent_fresh(spot(0, 3))
  expect back.air.convection.draft == colony.air.convection.draft
  expect back.breaths.samples[back.breaths.latest] == colony.breaths.samples[colony.breaths.latest]
}

test "a save is refused if it has a wall that was never dug for" {
  var saved = Saved.of(mounds.founding())
  saved.tiles.push((spot(0, 3), :wall))
  for pellet in 0..3 { saved.pellets.push((pellet, spot(0, 3))) }
  expect saved.restore() is none
}

// Without a cell to hatch in, the workers used to fall through the soil, and every frame panicked.
test "a save is refused if the queen has no cell" {
  var saved = Saved.of(mounds.founding())
  saved.tiles.clear()
  expect saved.restore() is none
}

test "a save is refused if it builds on the heap, plans soil, or buries a pellet" {
  var saved = Saved.of(mounds.founding())
  spare = saved.pellets.find_where(((_, cell)) => cell == heap_cell) else panic("the heap is empty")
  each(
    saved.tiles.push((heap_cell, :wall)),
    saved.plans.push((spot(0, 1), :soil)),
    saved.pellets.push((saved.pellets[spare].0, spot(9, -5))),
  )
  expect saved.restore() is none
}

test "a colony can be reloaded at any moment of a random game, and loses nothing" (seed: Int) {
  var colony = mounds.founding(), rng = random.new(seed)
  for _ in 0..12 {
    scribble(edit colony, edit rng)
    colony.advance(4.0 * rng.float())
    if rng.chance(0.3) { colony.meet_goal() }
    back = reloaded(colony)

    expect back.goals_met == colony.goals_met and back.weather == colony.weather
    expect back.workers.size == colony.workers.size and back.gardens == colony.gardens
    expect back.works.earth.tiles == colony.works.earth.tiles
    expect back.works.plans == colony.works.plans
    expect back.works.earth.places == colony.works.earth.places.map(place => if place == :carried {
      Place.at(heap_cell)
    } else {
      place
    })

    for pocket in colony.air.pockets {
      expect back.air.freshness[pocket.cell] == colony.air.freshness[pocket.cell]
      expect back.air.warmth[pocket.cell] == colony.air.warmth[pocket.cell]
      expect back.air.draft_at(pocket.cell) == colony.air.draft_at(pocket.cell)
    }

    colony = back
  }
}

test "whatever is added to a save, it's refused or else can be played and saved again" (
  junk: Saved,
) {
  var saved = Saved { ..junk, tiles: [], pellets: [] }
  honest = Saved.of(mounds.founding())
  saved.tiles = honest.tiles + each(junk.tiles, [])
  saved.pellets = honest.pellets + junk.pellets
  var colony = saved.restore() else return
  colony.advance(2.0)
  expect Saved.of(colony).restore() is not none
}

test "a save whose clock is at its limit can be played on, and saved again" {
  saved = Saved { ..Saved.of(mounds.founding()), hours: 1.0e12 }
  var colony = restored(saved)
  colony.advance(2.0)
  expect Saved.of(colony).hours == 1.0e12
}

test "a save whose air is at its limits can be played on, and saved again" {
  saved = Saved.of(mounds.grown())
  honest = saved.momentum else panic("it has no momentum")
  sign = each(1.0, -1.0)
  momentum = Momentum {
    warmth: honest.warmth.map(
      ((cell, _)) => (cell, Warmth(if cell % 3 == 0 { 100.0 } else { -100.0 }))
    ),
    swirls: honest.swirls.map(((pillar, _)) => (pillar, Swirl(sign * 1.0e6))),
    seconds_of_plenty: sign * 1.0e308,
  }

  var colony = restored(Saved { ..saved, momentum })
  for _ in 0..10 {
    colony.advance(0.1)
    colony = reloaded(colony)
  }

  expect colony.air.pockets.all(pocket => colony.air.draft_at(pocket.cell) < 1000000)
}

test "an older save opens in still air, or with a head start in the hour before a storm" {
  (hours, has_draft) = each((61.9, false), (62.1, true), (62.9999, true))
  text = without_momentum(Colony(blueprint.build(cathedral), hours: hours, goals_met: 6))
  saved = json.decode<Saved>(text)
  var colony = restored(saved)
  expect saved.momentum is none and (colony.air.breathing_height() == 18) == has_draft
  colony.advance(2.5)
  expect goals[6].is_met(colony)
}

test "only the air that a save leaves out gets that head start" {
  whole = Saved.of(Colony(blueprint.build(cathedral), hours: 62.5))
  older = restored(Saved { ..whole, freshness: [], momentum: none }).air
  chimney = spot(-2, 5)
  var momentum = whole.momentum else panic("it has no momentum"), freshness = copy whole.freshness
  left_out = each("nothing", "warmth", "freshness", "swirls")
  if left_out == "warmth" { momentum.warmth.retain(entry => entry.0 != chimney) }
  if left_out == "freshness" { freshness.retain(entry => entry.0 != chimney) }
  if left_out == "swirls" { momentum.swirls.clear() }

  air = restored(Saved { ..whole, freshness, momentum }).air
  expect older.warmth[chimney] > 1.0 and older.freshness[chimney] > 0.2
  expect air.warmth[chimney] == if left_out == "warmth" { older.warmth[chimney] } else { 0.0 }
  expect air.freshness[chimney]
    == if left_out == "freshness" { older.freshness[chimney] } else { 0.15 }
  expect air.draft_at(chimney) == if left_out == "swirls" { older.draft_at(chimney) } else { 0 }
}
