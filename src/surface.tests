import ./limits { Length }
import ./mesh { Mesh }
import ./model
import ./placement { Position }
import ./shapes { assorted, block, shape }

fn minus(a: Point, b: Point) -> Point { a.combine(b, (m, n) => m - n) }

test "each facet faces outward, by its corners and by its normal" (seed: u64) {
  solid = assorted(seed)
  if not solid.cells.has(true) { return }
  bytes = format(solid, Placement.at_origin(solid.size, 0.000006))
  mesh = Mesh(stl_file.parse(bytes) else panic("an STL was written"))
  for at, [a, b, c] in mesh.triangles {
    (u, v) = (minus(b, a), minus(c, a))
    out = Point(u.y * v.z - u.z * v.y, u.z * v.x - u.x * v.z, u.x * v.y - u.y * v.x)
      .map(n => n / 36)
    normal = [0, 4, 8].map(start => F32.from_bits(bytes.le32(84 + 50 * at + start) else 0))
    expect normal == [out.x, out.y, out.z].map(n => F32(n))
    for (way, is_plastic) in [(1, false), (-1, true)] {
      cube = a.plus(b).plus(c).combine(out, (sum, n) => (sum / 3 + way * n).floor_div(6))
      expect model.is_filled(solid, Point { ..cube, y: solid.size.y - 1 - cube.y }) == is_plastic
    }
  }
}

type Start = Int where -2_000_000_000 <= it <= 2_000_000_000
type Edge = Int where 1000 <= it <= 9_000_000

fn centers(solid: Grid<Bool>, placed: Placement) -> List<Position> {
  List
    .filled_by(solid.cells.size, index => solid.point(index))
    .filter(cube => solid.at(cube))
    .map(cube => placed.center(cube))
}

test "cubes within 1,000 of the origin read back in their places" (
  seed: u64,
  x: Start,
  y: Start,
  z: Start,
  edge: Edge,
) {
  solid = assorted(seed)
  if not solid.cells.has(true) { return }
  placed = Placement { start: Position { x, y, z }, cube: Length.units(edge) }
  again = reading.parse(format(solid, placed), placed.cube, limits: none)
  (before, after) =
    (centers(solid, placed), centers(again.solid, again.in_mesh else panic("it's a mesh")))
  expect before.size == after.size
  for at, was in before {
    expect [was.x - after[at].x, was.y - after[at].y, was.z - after[at].z].all(
      gap => gap.abs() < 250
    )
  }
}

test "empty layers around the cubes keep them in their places" {
  solid = shape(Point(4, 4, 3), cube => cube == Point(2, 1, 1))
  triangles = stl_file.parse(format(solid, Placement.at_origin(solid.size, 0.5))) else []
  extent = Mesh(triangles).bounds()
  expect triangles.size == 12
    and "{extent}" == "(1000000, 1000000, 500000) to (1500000, 1500000, 1000000)"
}

test "cubes that an STL would lose, move or put out of range are refused" {
  (count, x, cube): (Int, Int, Length) = each(
    (20, 199_998_000_000, 0.001),
    (1, 199_998_004_000, 0.001),
    (2, 199_998_000_000, 0.6),
    (2, 0, Length.units(Int.max_value())),
  )
  placed = Placement { start: Position { x, y: 0, z: 0 }, cube }
  expect format(block(count, 1, 1), placed) fails WontReadBack {}
}
