import ./shapes { Turn, block, carved, shape, turned }
import ./thickness { measure }

fn cubes_with(trouble: Trouble, solid: Grid<Bool>, limits: Limits) -> Grid<Bool> {
  trouble.cubes(measure(solid).wall, limits)
}

fn has_trouble(trouble: Trouble, solid: Grid<Bool>, limits: Limits) -> Bool {
  cubes_with(trouble, solid, limits).cells.has(true)
}

const loose = Limits { min: 1, max: 99 }

test "a plate is wholly thin, sound or heavy" {
  limits = Limits { min: 3, max: 4 }
  expect cubes_with(:thin, block(8, 8, 2), limits) == block(8, 8, 2)
  expect cubes_with(:heavy, block(8, 8, 5), limits) == block(8, 8, 5)
  expect not has_trouble(each(Trouble.all), block(8, 8, each(3, 4)), limits)
}

test "a step to three times the thickness is abrupt, however finely it's built" {
  n = each(1, 2, 3, 8)
  step = shape(Point(6 * n, 3 * n, 3 * n), cube => cube.x < 3 * n or cube.z < n)
  abrupt = cubes_with(:abrupt, step, loose)
  expect abrupt.at(Point(3 * n + n / 2, n, n / 2))
  expect not abrupt.at(Point(n, n, n)) and not abrupt.at(Point(6 * n - 1, n, 0))
}

test "a gentle taper to three times the thickness isn't abrupt" {
  taper = shape(Point(36, 8, 6), cube => cube.z < 2 + cube.x / 6)
  expect not has_trouble(:abrupt, taper, loose)
}

test "a thick wall across a gap of air isn't nearby" {
  expect not has_trouble(:abrupt, shape(Point(9, 6, 6), cube => cube.x != 2), loose)
}

test "a quarter turn changes no verdict, and air has none" (seed: u64, turn: Turn) {
  solid = carved(seed, 10)
  limits = Limits { min: 2.5, max: 4, ratio: 1.5 }
  for trouble in Trouble.all {
    found = cubes_with(trouble, solid, limits)
    expect cubes_with(trouble, turned(solid, turn), limits) == turned(found, turn)
    for index, is_found in found.cells { expect solid.cells[index] or not is_found }
  }
}
