// Saves that several files of page tests share.
import ./rules/grid { heap_cell, spot }
import ./rules/mounds
import ./rules/restoring { save_of }

// Its second goal tells it from a new colony.
pub fn good_save() -> Text {
  var played = mounds.founding()
  played.meet_goal()
  save_of(played)
}

pub fn cut_off_save() -> Text { good_save().first_bytes(good_save().size / 2) }

// The top wall's pellets have been moved to the heap.
pub fn refused_save() -> Text { good_save().replace(",{spot(0, 2)}]", ",{heap_cell}]") }
