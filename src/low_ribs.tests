import ./model
import ./shapes { Round, assorted, ribbed, rounded, shape, tilted }
import ./thickness { measure }

// Walls this thick hide every rib.
fn all_ribs(solid: Grid<Bool>) -> List<Narrowing> {
  hidden(solid, measure(solid).depth, solid.map(_ => u32.max_value()))
}

test "the low ribs are the model's" (seed: u64, is_ribbed: Bool) {
  solid = if is_ribbed { ribbed(seed) } else { assorted(seed) }
  found = all_ribs(solid).flat_map(rib => rib.cubes.map(cube => (Int(rib.width_squared), cube)))
  expect Set.of(found) == Set.of(model.ribs(solid))
}

test "a smooth ball, rod, boss, cup or pipe has no low rib" (seed: u64, kind: Round?) {
  expect all_ribs(if kind is some(round) { rounded(seed, round, 6) } else { tilted(seed) })
    .is_empty()
}

// One that's 6 cubes across or less can come out square.
test "a low round boss on a plate is no rib" {
  (half_cubes, shift) = (each(13..=36), each(0, 1, 2))
  solid = shape(Point(22, 22, 5), cube => {
    (x, y) = (2 * cube.x - 21 + shift / 2, 2 * cube.y - 21 + shift % 2)
    cube.z < 2 or 4 * (x * x + y * y) < half_cubes * half_cubes
  })

  expect all_ribs(solid).is_empty()
}

test "a stub that's shorter than it's wide is a rib, unless it's only one cube proud of its wall" {
  length = each(1, 2, 4)
  solid = shape(Point(11, 9, 7), cube => {
    cube.z < 3 or cube.y < 3 or (3 <= cube.x < 8 and cube.y < 3 + length and cube.z < 5)
  })

  expect all_ribs(solid).any(rib => rib.width_squared == 25 and rib.cubes.has(Point(5, 3, 4)))
    == (length > 1)
}

test "a rim, a wall under a roof and the land between two pits are no ribs" {
  size = Point(13, 9, 8)
  solid = each(
    shape(size, cube => cube.z < 4 or cube.x < 5),
    shape(size, cube => cube.z < 2 or cube.z >= 6 or 4 <= cube.x < 9),
    shape(size, cube => cube.z < 5 or not (3 <= cube.y < 6) or (cube.x is 0 | 1 | 4..=8 | 11 | 12)),
  )
  expect all_ribs(solid).is_empty()
}
