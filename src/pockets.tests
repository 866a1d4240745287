import ./grid { Bounds }
import ./shapes { block, shape }
import ./spots
import ./thickness { measure }

pub fn pocket_in(solid: Grid<Bool>, side: Side, wall_cubes: Int) -> List<Point> {
  (measured, limits) = (measure(solid), Limits { min: 1, max: 3 })
  Cutter(measured, limits, side).pocket(spots.find(:heavy, measured, limits)[0].cubes, wall_cubes)
}

test "a block becomes a cup that opens on the chosen side" {
  (side, low, high) = each(
    (Side.top, Point(2, 2, 2), Point(4, 4, 6)),
    (Side.bottom, Point(2, 2, 0), Point(4, 4, 4)),
    (Side.left, Point(0, 2, 2), Point(4, 4, 4)),
    (Side.right, Point(2, 2, 2), Point(6, 4, 4)),
    (Side.front, Point(2, 2, 2), Point(4, 6, 4)),
    (Side.back, Point(2, 0, 2), Point(4, 4, 4)),
  )
  pocket = pocket_in(block(7, 7, 7), side, 2)
  expect pocket.size == 45 and Bounds.around(pocket) == Bounds { low, high }
}

test "a pad that's thinner than two walls still gets a shallow pocket" {
  pocket = pocket_in(block(9, 9, 4), :top, 3)
  expect Bounds.around(pocket) == Bounds { low: Point(3, 3, 3), high: Point(5, 5, 3) }
}

test "there's no pocket where the walls leave no room" {
  expect pocket_in(block(4, 4, 4), :top, each(2, Int.max_value())).is_empty()
}

test "a lump can't be reached through a wall that stands in front of it" {
  roofed = shape(Point(7, 7, 9), cube => cube.z != 7)
  expect pocket_in(roofed, :top, 2).is_empty()
  expect pocket_in(roofed, :bottom, 2).size == 45
}

test "a rib on the lump is left standing, with the plastic under it" {
  ribbed = shape(Point(9, 9, 10), cube => cube.z < 7 or cube.x == 4)
  pocket = pocket_in(ribbed, :top, 2)
  expect pocket.size == 100 and pocket.all(cube => cube.x != 4)
}

test "a pocket opens through a sloping face" {
  ramp = shape(Point(9, 9, 10), cube => cube.z < 6 + cube.x / 2)
  pocket = pocket_in(ramp, :top, 2)
  for x in 2..=6 { expect pocket.has(Point(x, 4, 5 + x / 2)) }
}

test "a pocket under a boss doesn't flare out into the plate" {
  boss = shape(Point(16, 16, 9), cube => cube.z < 3 or (4 <= cube.x < 12 and 4 <= cube.y < 12))
  expect pocket_in(boss, :bottom, 2).all(cube => 4 <= cube.x < 12 and 4 <= cube.y < 12)
}
