// What to tell a player whose stroke can't do all that it asks.
import ./earth { Tile }
import ./grid { Cell, heap_cell, is_underground }
import ./works { Works }

pub table Advice | words: Str {
  avoid_heap     | "The spoil heap's tile can't be built on, so go round it."
  fill_hole      | "A hole can't be erased, but Wall will fill it in."
  dig_ground     | "Solid ground can't be erased, but Tunnel will dig it out."
}

// This is about the works as they are before the stroke.
pub fn advice_on(works: Works, cells: [Cell], tile: Tile) -> Advice? {
  if tile != :sky {
    return if cells.has(heap_cell) { :avoid_heap } else { none }
  }

  if cells.any(cell => not is_underground(cell) or works.plans.has(cell)) { return none }
  if cells.any(cell => works.earth.tiles[cell].is_hollow()) { :fill_hole } else { :dig_ground }
}
