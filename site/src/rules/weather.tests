import ./blueprint
import ./grid { spot }

const skyline = """
  ..o....
  ..o#...
  o.#o#.g
  -------
  ooooooo
  """

fn exposure_at(across: Int, level: Int) -> Exposure {
  exposure_of(blueprint.build(skyline).tiles, spot(across, level))
}

test "a chimney has a face for each side in the open, and is shaded by anything at its level" {
  expect exposure_at(-1, 3) == Exposure { faces: 3, sees_dawn: true, sees_dusk: true }
  expect exposure_at(-1, 2) == Exposure { faces: 1, sees_dawn: true }
  expect exposure_at(-3, 1) == Exposure { faces: 3, sees_dawn: true }
}

test "a garden, a wall, a sheltered tunnel and a trench are not chimneys" {
  for (across, level) in [(3, 1), (0, 2), (0, 1), (2, 0)] {
    expect exposure_at(across, level) == Exposure {}
  }
}
