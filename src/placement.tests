test cubes_across {
  6_300_000, 0.5 => 13
  6_250_000, 0.5 => 13
  6_249_999, 0.5 => 12
  0, 0.5         => 1
}

test "the grid is centered, and its first row has the largest y" {
  extent = Bounds { low: Point(0, 10, -5), high: Point(13, 18, -5) }
  placed = Placement.centered(extent, 0.000004)
  expect size_for(extent, placed.cube) == Point(3, 2, 1)
  expect placed.center(Point(0, 0, 0)) == Position { x: 5, y: 32, z: -10 }
  expect placed.center(Point(2, 1, 0)) == Position { x: 21, y: 24, z: -10 }
  expect placed.offset(extent.high) == Point(21, -4, 0)
}
