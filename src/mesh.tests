import ./bodies { box_mesh, inside_out, jumble }

const block = box_mesh(Point(0, -1, 0), Point(1_500_000, 2_000_000, 3_000_000))

test "bodies are closed even if they overlap, share an edge or are flat" (seed: u64) {
  triangles = jumble(seed, 2)
  expect Mesh(triangles).triangles == triangles
}

test "a triangle that's missing, doubled or flipped leaves one of its own edges open" {
  at = each(0..12)
  rest = block[..at] + block[at + 1..]
  damaged = each(rest, block + [block[at]], rest + inside_out([block[at]]))
  expect Mesh(damaged) fails Problem.open(from, to)
    and from != to
    and block[at].has(from)
    and block[at].has(to)
}

test "the same edge is named whatever the order" {
  named = Problem.open(Point(0, -1, 0), Point(1_500_000, -1, 3_000_000))
  expect Mesh(each(copy block[1..], block[1..].reversed())) fails Problem(found) and found == named
  expect "{named}"
    == "the mesh isn't closed at the edge from (0, -0.000001, 0) to (1.5, -0.000001, 3)"
}

test "a mesh has a triangle, and reaches to its farthest corners" {
  expect Mesh([]) fails Problem.no_triangles
  expect Mesh(block).bounds()
    == Bounds { low: Point(0, -1, 0), high: Point(1_500_000, 2_000_000, 3_000_000) }
}
