// Works out how fast warm air drives each loop. It speeds up until the drag all round the loop
// matches the lift.
import ./draft { Draft }
import ./grid { Cell, Side, cell_count, neighbor }
import ./maze { Corner, Maze, corner_count }

// The flow that one degree of warmth drives up through the drag of one passage, in puffs.
const lift_per_degree = 26.0
const sweeps_per_step = 6

// One step of the way round a pillar. `rise` is 1 if it goes up, and -1 if it goes down.
type Passage { from: Cell, to: Cell, rise: F64, far_bank: Corner }
type Loop { pillar: Corner, passages: List<Passage> = [] }

pub type Convection { pub readonly draft: Draft, loops: List<Loop>, swirls: List<F64> }

pub fn Convection.new(take maze: Maze) -> Convection {
  loops = find_loops(maze)
  Convection { draft: Draft.still(maze), loops, swirls: List.filled(corner_count, 0.0) }
}

// Carries the swirls over to a changed maze, so that the draft doesn't falter at each new tile.
pub fn Convection.moved_to(self, take maze: Maze) -> Convection {
  var moved = Convection(maze)
  for circuit in moved.loops {
    moved.swirls[circuit.pillar] = @swirls[@draft.maze.pillars[circuit.pillar]]
  }

  moved
}

fn find_loops(maze: Maze) -> List<Loop> {
  // This pillar surrounds all the others, and its swirl stays at zero.
  outside = maze.pillars[0]
  var loops = Map<Corner, Loop>()
  for from in 0..cell_count {
    if not maze.tiles[from].is_hollow() { continue }
    for side in Side.all {
      (pillar, far_bank) = maze.banks(from, side)
      if pillar == far_bank or pillar == outside { continue }
      to = neighbor(from, side) else continue
      passage = Passage { from, to, rise: F64(-side.dy), far_bank }
      loops.get_or_insert(pillar, Loop { pillar }).passages.push(passage)
    }
  }

  loops.values()
}

// Four hollow cells in a square go round nothing but a point. They're a room, and drive no air.
fn Loop.is_room(self) -> Bool { @passages.size == 4 }

fn Loop.lift(self, warmth: [F64]) -> F64 {
  if @is_room() { return 0.0 }
  lift_per_degree * @passages.sum(step => step.rise * (warmth[step.from] + warmth[step.to]) / 2.0)
}

pub fn Convection.loop_count(self) -> Int { @loops.count(circuit => not circuit.is_room()) }

// Moves the draft toward its balance. Neighboring loops drag on each other, so that takes a few
// calls.
pub fn Convection.settle(edit self, warmth: [F64]) {
  lifts = @loops.map(circuit => circuit.lift(warmth))
  for _ in 0..sweeps_per_step {
    for i, circuit in @loops {
      pull = circuit.passages.sum(step => @swirls[step.far_bank])
      @swirls[circuit.pillar] = (lifts[i] + pull) / F64(circuit.passages.size)
    }
  }

  for circuit in @loops {
    puffs = @swirls[circuit.pillar].round().to_int() else panic("a swirl is finite")
    @draft.swirls[circuit.pillar] = i32(puffs)
  }
}
