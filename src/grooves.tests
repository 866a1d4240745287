import ./model
import ./shapes { assorted, grooved, shape }
import ./thickness { measure }

// Walls this thick hide every neck.
fn all_necks(solid: Grid<Bool>) -> List<Narrowing> {
  hidden_necks(solid, measure(solid).depth, solid.map(_ => u32.max_value()))
}

fn in_order(solid: Grid<Bool>, found: [(Int, List<Point>)]) -> List<(Int, List<Int>)> {
  found.map(((ball, cubes)) => (ball, cubes.map(cube => solid.index(cube)).sorted())).sorted()
}

test "the necks under a groove are the model's" (seed: u64, is_grooved: Bool) {
  solid = if is_grooved { grooved(seed, 11, 3, 1 + Int(seed % 3)) } else { assorted(seed) }
  expect in_order(solid, all_necks(solid).map(neck => (Int(neck.width_squared), neck.cubes)))
    == in_order(solid, model.grooved_necks(solid))
}

test "a groove in a round shaft has to be two cubes deep" {
  (side, depth) = (each(5..=14), each(1, 2))
  solid = shape(Point(side, side, 5), cube => {
    across = if cube.z == 2 { side - 2 * depth } else { side }
    (2 * cube.x + 1 - side).pow(2) + (2 * cube.y + 1 - side).pow(2) <= across * across
  })

  expect all_necks(solid).size == depth - 1
}

test "a boss under an overhang is no neck" {
  solid = shape(Point(14, 9, 9), cube => {
    cube.x < 3 or cube.z < 3 or cube.z >= 7 or (7 <= cube.x < 10 and 3 <= cube.y < 6 and cube.z < 5)
  })

  expect not all_necks(solid).any(neck => neck.cubes.all(cube => cube.x >= 7 and cube.z == 3))
}
