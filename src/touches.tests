import ./bodies { box_mesh, jumble }

fn Fraction.is_equal(self, over: Int, under: Int) -> Bool { @over * under == over * @under }

test "a line crosses a slanted triangle at one point" {
  found = touch([Point(7, 0, 0), Point(0, 3, 0), Point(0, 0, 3)], 1, 1)
  expect found.stretch.from == found.stretch.to and found.stretch.from.is_equal(7, 3)
  expect (found.stretch.from.floor(), found.stretch.from.ceiling(), found.turn) == (2, 3, -1)
}

test "a line that lies in a triangle's plane runs along it" {
  (triangle, y, z) = each(
    ([Point(-1, 0, 5), Point(4, 0, 5), Point(0, 2, 5)], 1, 5),
    ([Point(-1, 5, 0), Point(4, 5, 0), Point(0, 5, 2)], 5, 1),
    ([Point(-1, 0, 0), Point(4, 0, 0), Point(0, 2, 2)], 1, 1),
  )
  found = touch(triangle, y, z)
  expect found.stretch.from.is_equal(-1, 2) and found.stretch.to.is_equal(2, 1) and found.turn == 0
}

fn turns(triangles: [Triangle], y: Int, z: Int) -> List<Int> {
  triangles.filter_map(triangle => {
    if triangle.all(corner => corner.z < z) or triangle.all(corner => corner.z > z) { return none }
    cut = section(triangle, :z, z, :y)
    if cut.from.ceiling() <= y <= cut.to.floor() { touch(triangle, y, z).turn } else { none }
  })
}

test "a line through the edge between two triangles crosses just one" {
  expect turns(box_mesh(Point(0, 0, 0), Point(2, 2, 2)), 1, 1).sorted() == [-1, 0, 0, 1]
}

test "a line leaves closed bodies as often as it enters them" (seed: u64) {
  triangles = jumble(seed, 4)
  for y in 0..=4 {
    for z in 0..=4 { expect turns(triangles, y, z).sum() == 0 }
  }
}

test "the largest triangles are told apart by a millionth" {
  far = 200_000_000_000
  corners = [Point(far, -far, -far), Point(-far, far, 1 - far), Point(far - 1, 1 - far, far)]
  nearer = touch([corners[0], corners[1], Point(far - 2, 1 - far, far)], -7, -9).stretch.from
  farther = touch(corners, -7, -9).stretch.from
  expect nearer.is_below(farther) and not farther.is_below(nearer) and not nearer.is_below(nearer)
}
