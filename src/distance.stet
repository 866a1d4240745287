// Exact squared distances to the outside, on a lattice with a point at every half cube.
//
// The nearest place outside to a lattice point is always another lattice point, so these are true
// distances to the part's surface. A radius in half cubes is a diameter in cubes, so each value is
// also the squared diameter of the largest ball that fits around its point.
import ./envelope { lower_envelope }
import ./grid { Axis, Grid, Point }

// The lattice point at the center of a cube.
pub fn center(cube: Point) -> Point { cube.map(n => 2 * n + 1) }

// Everything beyond the edge of `solid` is outside, and so is a closed cavity.
pub fn to_outside(solid: Grid<Bool>) -> Grid<u32> {
  // No ball is wider than the grid's shortest side, so that can stand for infinity.
  side = min(solid.size.x, min(solid.size.y, solid.size.z))
  far = u32(side * side)

  size = solid.size.map(n => 2 * n + 1)
  var field = Grid { size, cells: List.filled(size.x * size.y * size.z, u32(0)) }
  for z in 1..size.z - 1 {
    for y in 1..size.y - 1 {
      for x in 1..size.x - 1 {
        point = Point(x, y, z)
        if is_inside(solid, point) { field.cells[field.index(point)] = far }
      }
    }
  }

  for axis in Axis.all { transform(edit field, axis) }
  field
}

// A lattice point is inside if all the cubes that it touches are filled.
fn is_inside(solid: Grid<Bool>, point: Point) -> Bool {
  for z in (point.z - 1) / 2..=point.z / 2 {
    for y in (point.y - 1) / 2..=point.y / 2 {
      for x in (point.x - 1) / 2..=point.x / 2 {
        if not solid.at(Point(x, y, z)) { return false }
      }
    }
  }

  true
}

// Lowers each cell to the least sum of a value on its line and the squared distance from there.
pub fn transform(edit field: Grid<u32>, axis: Axis) {
  size = field.size
  area = size.x * size.y
  match axis {
    :x => field.cells.parallel_chunks(
      size.x,
      (_, edit row) => transform_line(edit row, size.x, stride: 1),
    )
    :y => field.cells.parallel_chunks(area, (_, edit layer) => {
      for x in 0..size.x { transform_line(edit layer[x..], size.y, stride: size.x) }
    })
    :z => for first in 0..area {
      transform_line(edit field.cells[first..], size.z, stride: area)
    }
  }
}

fn transform_line(edit cells: [u32], length: Int, stride: Int) {
  line = lower_envelope(List.filled_by(length, at => cells[at * stride]))
  for at, value in line { cells[at * stride] = value }
}
