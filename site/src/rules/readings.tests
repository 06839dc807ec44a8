import ./grid { spot }
import ./mounds

test "a junction's reading lists each stream, and they add up" {
  colony = mounds.grown()

  // By day, air comes here from the left chimney and the top of the shaft, and goes on down.
  junction = spot(0, 12)
  (from_above, from_left) = (colony.air.draft_at(spot(0, 13)), colony.air.draft_at(spot(-1, 12)))
  reading = read_cell(colony, junction)
  expect reading.title == "Junction"
  expect reading.facts[2] == "draft {from_above} + {from_left} in, {from_above + from_left} out"
}

test "a chamber reads as empty until it's planted" {
  var colony = mounds.founding()
  expect read_cell(colony, spot(1, -2)).title == "Empty chamber"
  colony.advance(10.0)
  expect read_cell(colony, spot(1, -2)).title == "Garden"
}
