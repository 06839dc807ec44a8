import ./grid { spot }
import ./mounds

test "a junction's reading lists each stream, and they add up" {
  colony = mounds.grown()

  // By day, air comes here from the left chimney and the top of the shaft, and goes on down.
  junction = spot(0, 12)
  (from_above, from_left) = (colony.air.draft_at(spot(0, 13)), colony.air.draft_at(spot(-1, 12)))
  reading = read_cell(colony, junction)
  expect reading.title == "Junction"
  expect reading.facts[2] == "draft {from_above} + {from_left} in, {from_above + from_left} out"
}
