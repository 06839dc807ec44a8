import ./blueprint
import ./grid { spot }

// A post with an arm, over a short tunnel.
fn gallows() -> Works { Works { earth: blueprint.build(".##\n.#.\n---\nooo") } }

test "a plan that would change nothing isn't kept" {
  var works = gallows()
  works.plan(spot(0, 1), :tunnel)
  works.plan(spot(0, 1), :wall)
  works.plan(spot(5, -5), :tunnel)
  works.plan(spot(5, -5), :wall)
  works.plan(heap_cell, :wall)
  works.plan(queen_cell, :garden)
  expect works.plans.is_empty()
}

test "erasing cancels plans, and only takes tiles down when it meets none" {
  var works = gallows()
  works.plan(spot(-1, 2), :wall)
  stroke = [spot(-1, 2), spot(0, 2), spot(0, 0)]
  works.erase(stroke)
  expect works.plans.is_empty()
  works.erase(stroke)
  expect works.plans.keys() == [spot(0, 2)] and works.target(spot(0, 2)) == :sky
}

test "work needs a footing, and has to be within reach" {
  works = gallows()
  expect works.is_workable(spot(0, 3), 3) and not works.is_workable(spot(0, 3), 2)
  expect works.is_workable(spot(6, 1), 9) and not works.is_workable(spot(6, 2), 9)
  expect works.is_workable(spot(0, -1), 9) and not works.is_workable(spot(0, -2), 9)
}

test "a tile comes down only after what it holds up, and its pellets fall" {
  (post, arm) = (spot(0, 2), spot(1, 2))
  var works = gallows()
  works.erase([post, arm])
  works.finish(post, 9, is_raining: false)
  expect works.earth.tiles[post] == :wall
  works.finish(arm, 9, is_raining: false)
  works.finish(post, 9, is_raining: false)
  expect works.earth.tiles[post] == :sky and works.plans.is_empty()

  works.let_fall(arm, 9)
  expect works.spare(arm) == 0 and works.spare(spot(1, 1)) == 3
}
