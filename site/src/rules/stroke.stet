// A line of cells that the player is drawing. It never cuts a corner, since air can't.
import ./grid { Cell, Side, column_of, neighbor, row_of }

// The pointer has to go this far from a cell's center to leave it, so that a shaky hand draws
// straight.
const stickiness = 0.68

pub type Stroke { pub readonly cells: List<Cell> } where cells.size > 0

pub fn Stroke.new(start: Cell) -> Stroke { Stroke { cells: [start] } }

pub fn Stroke.tip(self) -> Cell { @cells[@cells.size - 1] }

// Follows the pointer to a position that's measured in cells, and may be off the grid.
pub fn Stroke.extend_to(edit self, x: F64, y: F64) {
  while @step_toward(x, y) is some(next) {
    // Going back over the last step takes it back.
    if @cells.size >= 2 and @cells[@cells.size - 2] == next {
      _ = @cells.pop()
    } else {
      @cells.push(next)
    }
  }
}

fn Stroke.step_toward(self, x: F64, y: F64) -> Cell? {
  tip = @tip()
  (across, down) = (x - F64(column_of(tip)) - 0.5, y - F64(row_of(tip)) - 0.5)
  var best: Cell? = none, longest = stickiness
  for side in Side.all {
    distance = across * F64(side.dx) + down * F64(side.dy)
    if distance > longest and neighbor(tip, side) is some(next) {
      best = next
      longest = distance
    }
  }

  best
}
