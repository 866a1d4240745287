import ./model
import ./shapes { block, carved, shape }

fn balls_of(solid: Grid<Bool>) -> Grid<u32> { largest_covering(solid, distance.to_outside(solid)) }

test "each cube gets the ball that trying every ball gives" (seed: u64) {
  solid = carved(seed, 7)
  expect balls_of(solid).cells.map(ball => Int(ball)) == model.balls(solid)
}

test "each cube of a larger, curved part gets the ball that trying every ball gives" {
  solid = shape(
    Point(13, 11, 11),
    cube => cube.squared_distance(Point(5, 5, 5)) <= 30
      or cube.squared_distance(Point(11, 6, 4)) <= 6,
  )
  expect balls_of(solid).cells.map(ball => Int(ball)) == model.balls(solid)
}

test "a flat wall measures its own thickness all the way through, whether odd or even" {
  thickness = each(1..=8)
  largest = balls_of(block(11, 11, thickness))
  for z in 0..thickness {
    expect Int(largest.at(Point(5, 5, z))) == thickness * thickness
  }
}
