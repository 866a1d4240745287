import ./grid { Point }
import ./model
import ./shapes { Turn, block, carved, shape, turned }

test is_a_cube_deeper {
  9, 1  => true
  8, 1  => false
  1, 9  => false
  12, 2 => true
  11, 2 => false
}

test "the walls are the model's" (seed: u64) {
  solid = carved(seed, 7)
  expect measure(solid).wall.cells.map(wall => Int(wall)) == model.walls(solid)
}

test "a quarter turn changes no measurement" (seed: u64, turn: Turn) {
  solid = carved(seed, 10)
  (before, after) = (measure(solid), measure(turned(solid, turn)))
  expect after.depth == turned(before.depth, turn)
  expect after.ball == turned(before.ball, turn)
  expect after.wall == turned(before.wall, turn)
}

test "a plate is as thick at its edges and corners as in its middle" {
  thickness = each(1..=8)
  expect measure(block(9, 10, thickness)).wall.cells.all(wall => Int(wall) == thickness * thickness)
}

test "the steps on a sphere aren't thin walls" {
  sphere = shape(Point(15, 15, 15), cube => cube.squared_distance(Point(7, 7, 7)) <= 56)
  expect measure(sphere).wall.cells.all(wall => wall == 0 or wall >= 13 * 13)
}

test "a web between two blocks keeps its own thickness, even if it's one cube long" {
  thickness = each(1, 2)
  solid = shape(Point(13, 6, 6), cube => cube.x != 6 or 2 <= cube.z < 2 + thickness)
  expect Int(measure(solid).wall.at(Point(6, 3, 2))) == thickness * thickness
}
