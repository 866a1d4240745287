// The surface of a part's cubes, as a binary STL.
import ./grid { Grid, Point, face_steps, is_filled }
import ./placement { Placement }
import ./reading
import ./stl_file { Facet, Vector }

pub type WontReadBack {}

pub WontReadBack is Shown {
  fn text(self) -> LogLine {
    "an STL wouldn't read back as the same cubes: they're too far from the origin, or too many"
  }
}

// An STL holds only about seven digits of a coordinate, so the file is tried by reading it.
pub fn format(solid: Grid<Bool>, placed: Placement) -> List<u8> {
  claim if succeeds { reads_back(result, solid, placed) }

  bytes = stl_file.format(add => {
    for index, filled in solid.cells {
      if not filled { continue }
      cube = solid.point(index)
      for step in face_steps {
        if not solid.is_plastic(cube.plus(step)) {
          for facet in face(cube, step, placed) { add(facet) }
        }
      }
    }
  })

  if not reads_back(bytes, solid, placed) { fail WontReadBack {} }
  bytes
}

// Faces aren't merged, since a corner in the middle of another face's edge would leave that open.
fn face(cube: Point, step: Point, placed: Placement) -> [Facet; 2] {
  first = cube.plus(step.map(n => max(n, 0)))
  (next, last) = (Point(step.z, step.x, step.y), Point(step.y, step.z, step.x))

  // The rows run against y, which mirrors the order of the corners.
  (side, up) = if step.x + step.y + step.z > 0 {
    (last, next)
  } else {
    (next.map(n => -n), last.map(n => -n))
  }

  (a, b) = (vector(placed, first), vector(placed, first.plus(side)))
  (c, d) = (vector(placed, first.plus(side).plus(up)), vector(placed, first.plus(up)))
  normal = [F32(step.x), F32(-step.y), F32(step.z)]
  [Facet { normal, corners: [a, b, c] }, Facet { normal, corners: [a, c, d] }]
}

fn vector(placed: Placement, corner: Point) -> Vector {
  at = placed.corner(corner)
  [number(at.x), number(at.y), number(at.z)]
}

fn number(half_millionths: i128) -> F32 { F32(F64(half_millionths) / 2e6) }

// The grid that's read has none of the empty layers that may lie around the cubes.
fn reads_back(bytes: [u8], solid: Grid<Bool>, placed: Placement) -> Bool {
  again = reading.parse(bytes, placed.cube, limits: none) catch _ { return false }
  in_mesh = again.in_mesh else return false
  shift = placed.cube_around(in_mesh.center(Point(0, 0, 0))) else return false
  is_within(again.solid, solid, shift) and is_within(solid, again.solid, shift.map(n => -n))
}

// Whether each of the first part's cubes, when it's shifted, is one of the second's.
fn is_within(part: Grid<Bool>, other: Grid<Bool>, shift: Point) -> Bool {
  claim if result {
    every cube: Point {
      if is_filled(part, cube) { is_filled(other, cube.plus(shift)) }
    }
  }

  for index, filled in part.cells {
    if filled and not other.is_plastic(part.point(index).plus(shift)) { return false }
  }

  true
}
