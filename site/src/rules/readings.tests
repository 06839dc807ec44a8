import ./grid { spot }
import ./mounds
import ./pits { nine_pits, pit, with_pits }

test "a junction's reading lists each stream, and they add up" {
  colony = mounds.grown()

  // By day, air comes here from the left chimney and the top of the shaft, and goes on down.
  junction = spot(0, 12)
  (from_above, from_left) = (colony.air.draft_at(spot(0, 13)), colony.air.draft_at(spot(-1, 12)))
  reading = read_cell(colony, junction)
  expect reading.title == "Junction"
  expect reading.facts[2] == "draft {from_above} + {from_left} in, {from_above + from_left} out"
}

test "a chamber reads as empty until it's planted" {
  var colony = mounds.founding()
  expect read_cell(colony, spot(1, -2)).title == "Empty chamber"
  colony.advance(10.0)
  expect read_cell(colony, spot(1, -2)).title == "Garden"
}

fn pits_promised(colony: Colony) -> List<Int> {
  nine_pits.filter(across => read_cell(colony, pit(across)).facts.has("a worker will plant it"))
}

test "only a chamber that has a planter says so, under a plan too, and until it's planted" {
  var colony = with_pits(nine_pits, 11)
  colony.advance(0.5)
  colony.draw([pit(4)], :tunnel)
  expect pits_promised(colony) == [4, 6, 8, 10, 12]
  colony.advance(20.5)
  expect pits_promised(colony) == []
}

test "a tile that the next storm would take says why, days ahead, and under a plan too" {
  var colony = mounds.founding()
  colony.plan_drawing("#........\no........\no........\n-")
  colony.advance(20.0)
  colony.draw([spot(-4, 1)], :wall)
  expect read_cell(colony, spot(-4, 1)).facts
    == ["The workers will see to it.", "the storm would take it: no wall beside it"]
  expect read_cell(colony, spot(-4, 3)).facts[1]
    == "the storm would take it: held up by a tile that will fall"
  expect read_cell(colony, spot(-1, 1)).facts.size == 1
  expect read_cell(mounds.grown(), spot(0, 15)).facts[3]
    == "the storm would take it: too high to go unsheltered"
}
