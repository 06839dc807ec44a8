// How much air is moving through each passage.
//
// A draft doesn't store those flows. It stores how much air circles each pillar, in whole puffs,
// and a passage carries the difference between its two banks. Whatever those numbers are, no air is
// made or lost, so the code that chooses them needs no proof.
import ./grid { Cell, Side, neighbor, opposite }
import ./maze { Maze, corner_count, is_open }

// A positive swirl goes counterclockwise round its pillar.
pub data Draft { maze: Maze, swirls: List<i32> } where swirls.size == corner_count

pub fn Draft.still(take maze: Maze) -> Draft {
  Draft { maze, swirls: List.filled(corner_count, i32(0)) }
}

// The air that leaves a cell by one side. It's negative where air comes in.
pub fn Draft.flow(self, cell: Cell, side: Side) -> Int {
  // No air goes through a wall.
  claim if not is_open(@maze.tiles, cell, side) { result == 0 }

  (left, right) = @maze.banks(cell, side)
  Int(@swirls[left]) - Int(@swirls[right])
}

pub fn Draft.leaving(self, cell: Cell) -> Int { Side.all.sum(side => max(@flow(cell, side), 0)) }

pub fn Draft.entering(self, cell: Cell) -> Int {
  // Air entering a junction always equals the air leaving it.
  claim result == @leaving(cell)

  Side.all.sum(side => max(-@flow(cell, side), 0))
}

// The air that leaves one cell is the air that enters the next.
pub proof fn nothing_is_lost_between_cells(draft: Draft, cell: Cell, side: Side) {
  claim if neighbor(cell, side) is some(next) {
    draft.flow(cell, side) == -draft.flow(next, opposite(side))
  }
}
