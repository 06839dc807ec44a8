// Works out how fast warm air drives each loop. It speeds up until the drag all round the loop
// matches the lift.
//
// Loops that can pass air to each other make up a network. Each swirl is worked out against the
// pillar that surrounds its network, so that one network never stirs another.
import ./draft { Draft }
import ./grid { Cell, Side, cell_count, flood, neighbor }
import ./maze { Corner, Maze, corner_count }

// The flow that one degree of warmth drives up through the drag of one passage, in puffs.
const lift_per_degree = 26.0
const sweeps_per_step = 6

// One step of the way round a pillar. `rise` is 1 if it goes up, and -1 if it goes down.
type Passage { from: Cell, to: Cell, rise: F64 }

type Loop {
  pillar: Corner,
  // The first corner of its network, which is on the pillar that surrounds the network.
  rim: Corner,
  passages: List<Passage> = [],
  // The pillar across each passage, unless it's that surrounding one.
  neighbors: List<Corner> = [],
}

// A loop comes before any that are inside it.
pub type Convection { pub readonly draft: Draft, loops: List<Loop>, swirls: List<F64> }

pub fn Convection.new(take maze: Maze) -> Convection {
  loops = find_loops(maze)
  Convection { draft: Draft.still(maze), loops, swirls: List.filled(corner_count, 0.0) }
}

// Carries the swirls over to a changed maze, so that the draft doesn't falter at each new tile.
pub fn Convection.moved_to(self, take maze: Maze) -> Convection {
  pillars = @draft.maze.pillars
  var totals = List.filled(corner_count, 0.0)
  for circuit in @loops {
    totals[circuit.pillar] = totals[pillars[circuit.rim]] + @swirls[circuit.pillar]
  }

  var moved = Convection(maze)
  for circuit in moved.loops {
    moved.swirls[circuit.pillar] = totals[pillars[circuit.pillar]] - totals[pillars[circuit.rim]]
  }

  moved
}

fn find_loops(maze: Maze) -> List<Loop> {
  var loops = Map<Corner, Loop>(), seen = Set<Cell>()
  for first in 0..cell_count {
    if not maze.tiles[first].is_hollow() or seen.has(first) { continue }
    outside = maze.pillars[first]
    for from in network_of(maze, first) {
      seen.add(from)
      for side in Side.all {
        (pillar, far_bank) = maze.banks(from, side)
        if pillar == far_bank or pillar == outside { continue }
        to = neighbor(from, side) else panic("a passage leads somewhere")
        edit circuit = loops.get_or_insert(pillar, Loop { pillar, rim: first })
        circuit.passages.push(Passage { from, to, rise: F64(-side.dy) })
        if far_bank != outside { circuit.neighbors.push(far_bank) }
      }
    }
  }

  loops.values()
}

// The cells that air can get to from `start`, in order.
fn network_of(maze: Maze, start: Cell) -> List<Cell> {
  cells = flood(start, (from, side, _) => {
    (left, right) = maze.banks(from, side)
    left != right
  })

  cells.keys().sorted()
}

// Four hollow cells in a square go round nothing but a point. They're a room, and drive no air.
fn Loop.is_room(self) -> Bool { @passages.size == 4 }

fn Loop.lift(self, warmth: [F64]) -> F64 {
  if @is_room() { return 0.0 }
  lift_per_degree * @passages.sum(step => step.rise * (warmth[step.from] + warmth[step.to]) / 2.0)
}

pub fn Convection.loop_count(self) -> Int { @loops.count(circuit => not circuit.is_room()) }

// Moves the draft toward its balance. Neighboring loops drag on each other, so that takes a few
// calls.
pub fn Convection.settle(edit self, warmth: [F64]) {
  lifts = @loops.map(circuit => circuit.lift(warmth))
  for _ in 0..sweeps_per_step {
    for i, circuit in @loops {
      pull = circuit.neighbors.sum(pillar => @swirls[pillar])
      @swirls[circuit.pillar] = (lifts[i] + pull) / F64(circuit.passages.size)
    }
  }

  @update_draft()
}

// How fast each loop is turning, before that's rounded to whole puffs.
pub fn Convection.loop_swirls(self) -> List<(Corner, F64)> {
  @loops.map(circuit => (circuit.pillar, @swirls[circuit.pillar]))
}

pub fn Convection.set_swirls(edit self, swirls: [(Corner, F64)]) {
  for (pillar, swirl) in swirls { @swirls[pillar] = swirl }
  @update_draft()
}

fn Convection.update_draft(edit self) {
  for circuit in @loops {
    puffs = @swirls[circuit.pillar].round().to_int() else panic("a swirl is finite")
    @draft.swirls[circuit.pillar] = @draft.swirls[@draft.maze.pillars[circuit.rim]] + i32(puffs)
  }
}
