import ./model
import ./shapes { assorted, cornered, shape }

fn marked(solid: Grid<Bool>) -> List<Bool> {
  found = find(solid)
  List.filled_by(solid.cells.size, index => found.has(solid.point(index)))
}

test "the bumps are the model's" (seed: u64) {
  solid = assorted(seed)
  expect marked(solid) == model.bumps(solid)
}

test "the bumps in an inside corner are the model's" (seed: u64) {
  solid = cornered(seed, 2 + Int(seed % 2))
  expect marked(solid) == model.bumps(solid)
}

test "shaving the bumps off parts nothing, opens no cavity, and takes one layer" (seed: u64) {
  expect_safe_to_shave(assorted(seed))
}

test "the bumps in an inside corner are safe to shave off" (seed: u64) {
  expect_safe_to_shave(cornered(seed, 3))
}

fn expect_safe_to_shave(solid: Grid<Bool>) {
  found = find(solid)
  cubes = model.all_cubes(solid.size).filter(cube => solid.at(cube))
  (left, air) = (cubes.filter(cube => not found.has(cube)), model.air_of(solid))
  expect model.pieces(left, 1).size == model.pieces(cubes, 1).size
  expect model.pieces(air + found.keys(), 1).size == model.pieces(air, 1).size
  for cube in found { expect left.any(other => cube.squared_distance(other) <= 3) }
}

// Expects the bumps to be just the cubes that are added to a wall.
fn expect_bumps(size: Point, is_wall: fn(Point) -> Bool, is_added: fn(Point) -> Bool) {
  solid = shape(size, cube => is_wall(cube) or is_added(cube))
  expect marked(solid) == shape(size, cube => not is_wall(cube) and is_added(cube)).cells
}

test "a ridge may be of any width that's less than its wall's thickness" {
  width = each(1..=5)
  expect_bumps(Point(9, 7, 7), cube => cube.z < 6, cube => 2 <= cube.x < 2 + width)
}

test "a ridge may turn an outside corner or an inside one" {
  expect_bumps(Point(6, 6, 7), cube => min(cube.x, cube.y) >= 1, cube => cube.z == 3)
  expect_bumps(
    Point(9, 9, 7),
    cube => min(cube.x, cube.y) < 4,
    cube => min(cube.x, cube.y) == 4 and cube.z == 3,
  )
}

test "ridges may cross, and end at another wall" {
  expect_bumps(
    Point(11, 11, 7),
    cube => cube.z < 4 or cube.x < 4,
    cube => cube.z == 4 and (cube.x == 7 or cube.y == 5),
  )
}

test "a ridge that's taller anywhere is no bump" {
  width = each(1, 2)
  solid = shape(Point(7, 9, 7), cube => {
    cube.z < 5 or (3 <= cube.x < 3 + width and (cube.z == 5 or cube.y < 2))
  })

  expect find(solid).is_empty()
}

test "a cube or a strip that hangs by an edge is no bump" {
  length = each(1, 4)
  solid = shape(Point(5, 4, 5), cube => {
    max(cube.x, cube.z) < 4 or (min(cube.x, cube.z) == 4 and cube.y < length)
  })

  expect find(solid).is_empty()
}

test "a bridge over a slot is no bump, though the slot's sides are joined just below it" {
  solid = shape(Point(9, 5, 6), cube => cube.x != 4 or cube.z < 4 or cube == Point(4, 2, 5))
  expect not find(solid).has(Point(4, 2, 5))
}

test "a cube on one block that holds another by an edge or a corner is no bump" {
  y = each(2, 3)
  solid = shape(Point(9, 7, 9), cube => {
    (cube.x < 5 and cube.z < 4)
      or (cube.x >= 5 and cube.y >= y and cube.z >= 5)
      or cube == Point(4, 2, 4)
  })

  expect find(solid).is_empty()
}
