// Exact squared distances to the outside, on a lattice with a point at every half cube.
//
// The nearest place outside to a lattice point is always another lattice point, so these are true
// distances to the part's surface. A radius in half cubes is a diameter in cubes, so each value is
// also the squared diameter of the largest ball that fits around its point.
import parallel
import ./envelope { is_lower_envelope, lower_envelope, total }
import ./grid { Axis, Grid, Point, index_in, is_filled, length_at, square, apart, square_grows }

part proofs/distance

// The lattice point at the center of a cube.
pub fn center(cube: Point) -> Point { cube.map(n => 2 * n + 1) }

// How far a lattice position is from the nearest place in a cube, along one axis.
pub spec fn gap(position: Int, cube: Int) -> Int {
  max(0, max(2 * cube - position, position - 2 * cube - 2))
}

pub spec fn to_cube(point: Point, cube: Point) -> Int {
  opaque

  square(gap(point.x, cube.x)) + square(gap(point.y, cube.y)) + square(gap(point.z, cube.z))
}

// No empty cube is nearer to the point than this squared distance, and one is just that far.
pub spec fn is_distance(solid: Grid<Bool>, point: Point, value: Int) -> Bool {
  opaque

  (every cube: Point { is_filled(solid, cube) or value <= to_cube(point, cube) })
    and any cube: Point { not is_filled(solid, cube) and value == to_cube(point, cube) }
}

pub spec fn is_lattice(solid: Grid<Bool>, size: Point) -> Bool {
  size.x == 2 * solid.size.x + 1
    and size.y == 2 * solid.size.y + 1
    and size.z == 2 * solid.size.z + 1
}

// The field has the exact distance from each point of the part's lattice.
pub spec fn is_field_of(solid: Grid<Bool>, field: Grid<u32>) -> Bool {
  is_lattice(solid, field.size) and every point: Point {
    if field.has(point) { is_distance(solid, point, length_at(field, point)) }
  }
}

// Everything beyond the edge of `solid` is outside, and so is a closed cavity.
pub fn to_outside(solid: Grid<Bool>) -> Grid<u32> {
  claim is_field_of(solid, result)

  var field = starting_costs(solid)
  spec costs = field
  transform(edit field, :x)
  spec rows = field
  transform(edit field, :y)
  spec layers = field
  transform(edit field, :z)
  prove every point: Point {
    if field.has(point) { is_distance(solid, point, length_at(field, point)) }
  } by {
    axes_combine(costs, rows, layers, field, point)
    nearest_is_distance(solid, costs, point, length_at(field, point))
  }

  field
}

// The cost is 0 at each point that touches the outside, and as good as infinite at the others.
fn starting_costs(solid: Grid<Bool>) -> Grid<u32> {
  claim are_starting_costs(solid, result)

  // No ball is wider than the grid's shortest side, so that can stand for infinity.
  side = min(solid.size.x, min(solid.size.y, solid.size.z))
  far = u32(side * side)
  Grid.of(solid.size.map(n => 2 * n + 1), point => if is_inside(solid, point) { far } else { 0 })
}

// A lattice point is inside if all the cubes that it touches are filled.
fn is_inside(solid: Grid<Bool>, point: Point) -> Bool {
  claim result == is_inner(solid, point)

  (low, high) = (point.map(n => (n - 1).floor_div(2)), point.map(n => n.floor_div(2)))
  if not solid.has(low) or not solid.has(high) { return false }
  for z in low.z..high.z + 1 {
    invariant every cube: Point {
      if touches(point, cube) and cube.z < z { is_filled(solid, cube) }
    }

    for y in low.y..high.y + 1 {
      invariant every cube: Point {
        if touches(point, cube) and cube.z == z and cube.y < y { is_filled(solid, cube) }
      }

      for x in low.x..high.x + 1 {
        invariant every cube: Point {
          if touches(point, cube) and cube.z == z and cube.y == y and cube.x < x {
            is_filled(solid, cube)
          }
        }

        if not solid.at(Point(x, y, z)) { return false }
      }
    }
  }

  true
}

// Lowers each cell to the least sum of a value on its line and the squared distance from there.
pub fn transform(edit field: Grid<u32>, axis: Axis) {
  claim is_transformed(old field, axis, field)

  spec before = field
  size = field.size
  length = axis.of(size)
  stride = axis.of(Point(1, size.x, size.x * size.y))
  transform_slabs(edit field.cells, length, stride)
  prove every point: Point {
    if field.has(point) { is_lowest(before, axis, point, length_at(field, point)) }
  } by {
    line_through(before, field, axis, point, length, stride)
  }
}

// `after` is `before` with each line along the axis turned into its lower envelope.
pub spec fn is_transformed(before: Grid<u32>, axis: Axis, after: Grid<u32>) -> Bool {
  after.size == before.size and every point: Point {
    if before.has(point) { is_lowest(before, axis, point, length_at(after, point)) }
  }
}

pub spec fn is_lowest(costs: Grid<u32>, axis: Axis, point: Point, value: Int) -> Bool {
  opaque

  (every site in 0..axis.of(costs.size) { value <= by_way_of(costs, axis, point, site) })
    and any site in 0..axis.of(costs.size) { value == by_way_of(costs, axis, point, site) }
}

// The cost at a site on the point's line, plus its squared distance from the point.
pub spec fn by_way_of(costs: Grid<u32>, axis: Axis, point: Point, site: Int) -> Int {
  require 0 <= site < axis.of(costs.size)

  length_at(costs, axis.moved(point, site)) + square(axis.of(point) - site)
}

// A slab is `stride` whole lines that are woven together: a row, a layer or the whole field.
fn transform_slabs(edit cells: [u32], length: Int, stride: Int) {
  proved require length > 0, stride > 0
  claim every slab in 0..cells.size / (length * stride) {
    is_slab_done(old cells, cells, slab * (length * stride), length, stride)
  }

  size = length * stride
  parallel.each_index(cells.size / size, slab => {
    invariant every done in 0..slab { is_slab_done(old cells, cells, done * size, length, stride) }
    invariant every index in slab * size..cells.size { cells[index] == (old cells)[index] }

    spec before = cells
    transform_slab(edit cells.chunk(slab, size), length, stride)
    proof slab_moves(
      before[slab * size..][..size],
      cells[slab * size..][..size],
      0,
      old cells,
      cells,
      slab * size,
      length,
      stride,
    )
    prove every done in 0..slab { is_slab_done(old cells, cells, done * size, length, stride) } by {
      slab_moves(old cells, before, done * size, old cells, cells, done * size, length, stride)
    }
  })
}

fn transform_slab(edit cells: [u32], length: Int, stride: Int) {
  proved require length > 0, stride > 0, cells.size == length * stride
  claim is_slab_done(old cells, cells, 0, length, stride)

  for first in 0..stride {
    invariant every done in 0..first {
      is_lower_envelope(line(old cells, done, length, stride), line(cells, done, length, stride))
    }

    invariant every rest in first..stride {
      line(cells, rest, length, stride) == line(old cells, rest, length, stride)
    }

    transform_line(edit cells, first, length, stride)
  }
}

fn transform_line(edit cells: [u32], first: Int, length: Int, stride: Int) {
  proved require length > 0, 0 <= first < stride, cells.size == length * stride
  claim is_lower_envelope(
    line(old cells, first, length, stride),
    line(cells, first, length, stride),
  )
  claim every other in 0..stride {
    if other != first {
      line(cells, other, length, stride) == line(old cells, other, length, stride)
    }
  }

  costs = List.filled_by(length, at => cells[first + at * stride])
  lowest = lower_envelope(costs)
  for at, value in lowest {
    invariant every done in 0..at { cells.get(first + done * stride) == lowest[done] }
    invariant every index in 0..cells.size {
      if index % stride != first { cells[index] == (old cells)[index] }
    }

    cells[first + at * stride] = value
  }
}
