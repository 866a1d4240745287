import ./distance
import ./model
import ./shapes { assorted, block, joined, shape }

fn necks_of(solid: Grid<Bool>) -> List<Narrowing> { find(distance.to_outside(solid)) }

// For each cube, the ball of the narrowest neck that it's at.
fn narrowest(solid: Grid<Bool>, necks: [(Int, List<Point>)]) -> List<Int?> {
  model.all_cubes(solid.size)
    .map(cube => necks.filter(((_, cubes)) => cubes.has(cube)).map(((ball, _)) => ball).min())
}

test "the square necks are the model's" (seed: u64, is_joined: Bool) {
  solid = if is_joined { joined(seed, 4, 1 + Int(seed % 3)) } else { assorted(seed) }
  found = necks_of(solid).map(neck => (Int(neck.width_squared), neck.cubes))
  expected = model.necks(solid)
  expect found.size == expected.size
  expect narrowest(solid, found) == narrowest(solid, expected)
}

test "two plates that overlap have a neck as wide as the overlap" {
  width = each(1..=5)
  solid = shape(Point(12, 8, 12 - width), cube => {
    if cube.x < 6 { cube.z < 6 } else { cube.z >= 6 - width }
  })

  expect necks_of(solid).map(neck => Int(neck.width_squared)).min() == width * width
}

test "a plain wall has no neck" { expect necks_of(block(6, 7, each(1..=4))).is_empty() }

test "the wall at a ridge's foot is a neck, but the ridge's tip isn't" {
  ridged = shape(Point(12, 9, 6), cube => cube.z < 5 or 5 <= cube.x <= 6)
  expect necks_of(ridged).map(neck => neck.width_squared).min() == 25
}

test "the place where two low pads overlap is no neck" {
  padded = shape(Point(13, 13, 4), cube => {
    cube.z < 3 or (cube.x < 6 and cube.y <= 6) or (cube.x >= 6 and cube.y >= 6)
  })

  expect necks_of(padded).all(neck => neck.width_squared >= 9)
}
