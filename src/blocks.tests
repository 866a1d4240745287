import ./model
import ./shapes { carved, roughened, shape }

test "each cube gets the block that trying every block gives" (seed: u64, is_rough: Bool) {
  solid = if is_rough { roughened(seed, Point(7, 6, 5)) } else { carved(seed, 9) }
  expect largest_including(solid).cells.map(side => Int(side)) == model.blocks(solid)
}

test "a wall's blocks reach its corners, and a ridge's are as wide as it is" {
  sides = largest_including(shape(Point(8, 8, 6), cube => cube.z < 5 or 2 <= cube.x < 5))
  expect sides.at(Point(0, 0, 0)) == 5 and sides.at(Point(3, 0, 4)) == 5
  expect sides.at(Point(3, 0, 5)) == 3 and sides.at(Point(0, 0, 5)) == 0
}
