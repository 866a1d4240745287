import ./model
import ./shapes { block, carved, shape }

test "every distance is the one to the nearest empty cube" (seed: u64) {
  solid = carved(seed, 7)
  field = to_outside(solid)
  expect field.size == solid.size.map(side => 2 * side + 1)
  for index, value in field.cells {
    expect Int(value) == model.distance(solid, field.point(index))
  }
}

test "the center of a lone cube is half a cube from the outside" {
  field = to_outside(block(1, 1, 1))
  expect field.at(center(Point(0, 0, 0))) == 1
  expect field.cells.count(value => value == 0) == 26
}

test "a closed cavity is outside" {
  field = to_outside(shape(Point(9, 9, 9), cube => cube != Point(5, 5, 5)))
  expect field.at(center(Point(4, 4, 4))) == 3
}
