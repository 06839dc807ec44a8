// Colonies with pits to plant, which several files of tests share.
import ./colony { Colony }
import ./grid { Cell, heap_cell, spot }
import ./mounds

pub const five_pits: List<Int> = [4, 8, 12, 16, 20]
pub const nine_pits: List<Int> = [4, 6, 8, 10, 12, 14, 16, 18, 20]

// A pit is a chamber of one tile, just under the surface.
pub fn pit(across: Int) -> Cell { spot(across, 0) }

// A new colony's mound with its two gardens planted, some pits dug, and their pellets on the heap.
pub fn with_pits(pits: [Int], worker_count: Int, hours: F64 = 7.5) -> Colony {
  var earth = mounds.founding().works.earth
  for cell in pits.map(pit) {
    earth.dig(cell)
    while earth.pick_up(cell) is some(pellet) { earth.put_down(pellet, heap_cell) }
    expect earth.shape(cell, :garden)
  }

  crops = Map.of([spot(-1, -2), spot(1, -2)], cell => (cell, 0.0))
  Colony(earth, worker_count: worker_count, crops: crops, hours: hours)
}
