import ./grid { spot }
import ./mounds

test "a stroke is told to go round the heap, unless it's erasing" {
  (works, cells) = (mounds.founding().works, [spot(-7, 0), heap_cell])
  expect advice_on(works, cells, each(Tile.wall, :tunnel, :garden)) == :avoid_heap
  expect advice_on(works, cells, :sky) is none and advice_on(works, cells[..1], :tunnel) is none
}

test "erasing only brings advice if it's all below the ground, and cancels no plan" {
  var works = mounds.founding().works
  (hole, soil) = (spot(2, -2), spot(3, -2))
  expect advice_on(works, [soil], :sky) == :dig_ground
  expect advice_on(works, [soil, hole], :sky) == :fill_hole
  expect advice_on(works, [spot(0, 0), spot(0, 1)], :sky) is none
  works.plan(soil, :tunnel)
  expect advice_on(works, [soil, hole], :sky) is none
}
