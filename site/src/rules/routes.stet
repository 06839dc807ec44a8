// How workers find their way. A route is a stack of cells, with the next step last.
import random { Rng }
import ./grid { Cell, level_of, neighbors }
import ./works { Works }

// Workers would rather go this much further than climb over a wall.
const climbing_effort = 4
const longest_stroll = 6

pub data Trip { goal: Cell, route: List<Cell> }

type Lead { effort: Int, cell: Cell }

fn is_easier(a: Lead, b: Lead) -> Bool { a.effort < b.effort }

fn is_easy_going(works: Works, cell: Cell) -> Bool {
  works.earth.tiles[cell].is_hollow() or level_of(cell) == 1
}

// Finds the way to the nearest goal. If that can't be stood on, the route ends beside it.
pub fn nearest(works: Works, start: Cell, is_goal: fn(Cell) -> Bool) -> Trip? {
  var came_from = Map<Cell, Cell>(), leads = Heap<Lead>()
  came_from[start] = start
  leads.push(Lead { effort: 0, cell: start }, is_easier)
  while leads.pop(is_easier) is some(lead) {
    if is_goal(lead.cell) {
      route = trace_back(came_from, lead.cell).filter(cell => works.is_walkable(cell))
      return Trip { goal: lead.cell, route }
    }

    if not works.is_walkable(lead.cell) { continue }
    for cell in neighbors(lead.cell) {
      if came_from.has(cell) { continue }
      came_from[cell] = lead.cell
      effort = if is_easy_going(works, cell) { 1 } else { climbing_effort }
      leads.push(Lead { effort: lead.effort + effort, cell }, is_easier)
    }
  }

  none
}

fn trace_back(came_from: Map<Cell, Cell>, end: Cell) -> List<Cell> {
  var route = List<Cell>(), cell = end
  while came_from.get(cell) is some(previous) and previous != cell {
    route.push(cell)
    cell = previous
  }

  route
}

// A short walk through the tunnels, or back into them, for a worker with nothing to do.
pub fn stroll(works: Works, start: Cell, edit rng: Rng) -> List<Cell> {
  tiles = works.earth.tiles
  if not tiles[start].is_hollow() {
    return nearest(works, start, cell => tiles[cell].is_hollow())?.route else []
  }

  var route = List<Cell>(), cell = start
  for _ in 0..=rng.below(longest_stroll) {
    ways = neighbors(cell)
      .filter(next => tiles[next].is_hollow() and next != start and not route.has(next))
    cell = rng.choice(ways) else break
    route.push(cell)
  }

  route.reversed()
}
