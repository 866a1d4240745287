// Why lines of cells, transformed one at a time, give distances in three dimensions.
part of distance

// The `length` cells from `first` on that are `stride` apart.
spec fn line(cells: [u32], first: Int, length: Int, stride: Int) -> [u32] {
  opaque

  require length >= 0
  claim result.size == length
  claim every at in 0..length { result[at] == (cells.get(first + at * stride) else 0) }

  range_list(0, length).map(at => cells.get(first + at * stride) else 0)
}

// Each line of the slab that begins at `start` has become its lower envelope.
spec fn is_slab_done(before: [u32], after: [u32], start: Int, length: Int, stride: Int) -> Bool {
  opaque

  require length >= 0

  every first in 0..stride {
    is_lower_envelope(
      line(before, start + first, length, stride),
      line(after, start + first, length, stride),
    )
  }
}

// Each point lies on one line of one slab, and the sites on that line are its cells.
proof fn line_through(
  before: Grid<u32>,
  after: Grid<u32>,
  axis: Axis,
  point: Point,
  length: Int,
  stride: Int,
) {
  require after.size == before.size, before.has(point)
  require length == axis.of(before.size)
  require stride == match axis {
    :x => 1
    :y => before.size.x
    :z => before.size.x * before.size.y
  }

  require every slab in 0..before.cells.size / (length * stride) {
    is_slab_done(before.cells, after.cells, slab * (length * stride), length, stride)
  }

  claim is_lowest(before, axis, point, length_at(after, point))

  spec size = before.size
  spec slab = match axis {
    :x => point.z * size.y + point.y
    :y => point.z
    :z => 0
  }

  spec slabs = match axis {
    :x => size.z * size.y
    :y => size.z
    :z => 1
  }

  spec first = match axis {
    :x => 0
    :y => point.x
    :z => point.y * size.x + point.x
  }

  spec start = slab * (length * stride)
  prove before.cells.size / (length * stride) == slabs

  prove is_slab_done(before.cells, after.cells, start, length, stride)
  spec costs = line(before.cells, start + first, length, stride)
  spec lowest = line(after.cells, start + first, length, stride)
  prove is_lower_envelope(costs, lowest)

  prove every site in 0..length {
    costs[site] == length_at(before, axis.moved(point, site))
      and lowest[site] == length_at(after, axis.moved(point, site))
  }

  prove every site in 0..length {
    total(costs, site, axis.of(point)) == by_way_of(before, axis, point, site)
  }

  prove lowest[axis.of(point)] == length_at(after, point)
}

// Whether a slab is done depends only on its own cells, wherever they're kept.
proof fn slab_moves(
  before: [u32],
  after: [u32],
  start: Int,
  other_before: [u32],
  other_after: [u32],
  other_start: Int,
  length: Int,
  stride: Int,
) {
  require length > 0, stride > 0, is_slab_done(before, after, start, length, stride)
  require every at in 0..length * stride {
    before.get(start + at) == other_before.get(other_start + at)
      and after.get(start + at) == other_after.get(other_start + at)
  }

  claim is_slab_done(other_before, other_after, other_start, length, stride)

  prove every first in 0..stride {
    line(before, start + first, length, stride)
        == line(other_before, other_start + first, length, stride)
      and line(after, start + first, length, stride)
        == line(other_after, other_start + first, length, stride)
  }
}

spec fn touches(point: Point, cube: Point) -> Bool {
  2 * cube.x <= point.x <= 2 * cube.x + 2
    and 2 * cube.y <= point.y <= 2 * cube.y + 2
    and 2 * cube.z <= point.z <= 2 * cube.z + 2
}

spec fn is_inner(solid: Grid<Bool>, point: Point) -> Bool {
  every cube: Point {
    if touches(point, cube) { is_filled(solid, cube) }
  }
}

spec fn infinity(solid: Grid<Bool>) -> Int {
  square(min(solid.size.x, min(solid.size.y, solid.size.z)))
}

spec fn are_starting_costs(solid: Grid<Bool>, costs: Grid<u32>) -> Bool {
  is_lattice(solid, costs.size) and every point: Point {
    if costs.has(point) {
      length_at(costs, point) == if is_inner(solid, point) { infinity(solid) } else { 0 }
    }
  }
}

// The least sum of any point's cost and its squared distance from this one.
spec fn is_nearest(costs: Grid<u32>, point: Point, value: Int) -> Bool {
  opaque

  (every site: Point {
    if costs.has(site) { value <= length_at(costs, site) + apart(point, site) }
  })
    and any site: Point {
      costs.has(site) and value == length_at(costs, site) + apart(point, site)
    }
}

pub proof fn no_site_is_lower(
  before: Grid<u32>,
  axis: Axis,
  after: Grid<u32>,
  point: Point,
  site: Int,
) {
  require is_transformed(before, axis, after), before.has(point), 0 <= site < axis.of(before.size)
  claim length_at(after, point) <= by_way_of(before, axis, point, site)
}

// The site that gave a point its value.
spec fn best_site(before: Grid<u32>, axis: Axis, after: Grid<u32>, point: Point) -> Int {
  opaque

  require is_transformed(before, axis, after), before.has(point)
  claim 0 <= result < axis.of(before.size)
    and length_at(after, point) == by_way_of(before, axis, point, result)

  prove is_lowest(before, axis, point, length_at(after, point))

  range_list(0, axis.of(before.size)).find_where(
    site => 0 <= site < axis.of(before.size)
      and length_at(after, point) == by_way_of(before, axis, point, site)
  ) else 0
}

// A squared distance is a sum over the axes, so its least can be found one axis at a time.
proof fn axes_combine(
  costs: Grid<u32>,
  rows: Grid<u32>,
  layers: Grid<u32>,
  field: Grid<u32>,
  point: Point,
) {
  require is_transformed(costs, :x, rows),
    is_transformed(rows, :y, layers),
    is_transformed(layers, :z, field),
    costs.has(point)
  claim is_nearest(costs, point, length_at(field, point))

  prove every site: Point {
    if costs.has(site) {
      length_at(field, point) <= length_at(costs, site) + apart(point, site)
    }
  } by {
    no_site_is_lower(layers, :z, field, point, site.z)
    no_site_is_lower(rows, :y, layers, Point { ..point, z: site.z }, site.y)
    no_site_is_lower(costs, :x, rows, Point { ..site, x: point.x }, site.x)
  }

  spec in_layer = Point { ..point, z: best_site(layers, :z, field, point) }
  spec in_row = Point { ..in_layer, y: best_site(rows, :y, layers, in_layer) }
  spec best = Point { ..in_row, x: best_site(costs, :x, rows, in_row) }
  prove costs.has(best) and length_at(field, point) == length_at(costs, best) + apart(point, best)
}

// The lattice position in a cube that's nearest to `position`, kept within a side of the grid.
spec fn foot(position: Int, cube: Int, side: Int) -> Int {
  max(0, min(2 * side, max(2 * cube, min(2 * cube + 2, position))))
}

// Each empty cube has a point of cost 0 that's at least as near.
proof fn no_cube_is_nearer(
  solid: Grid<Bool>,
  costs: Grid<u32>,
  point: Point,
  value: Int,
  cube: Point,
) {
  require are_starting_costs(solid, costs),
    costs.has(point),
    is_nearest(costs, point, value),
    not is_filled(solid, cube)
  claim value <= to_cube(point, cube)

  spec size = solid.size
  spec site = Point {
    x: foot(point.x, cube.x, size.x),
    y: foot(point.y, cube.y, size.y),
    z: foot(point.z, cube.z, size.z),
  }

  spec touched = Point {
    x: max(-1, min(size.x, cube.x)),
    y: max(-1, min(size.y, cube.y)),
    z: max(-1, min(size.z, cube.z)),
  }

  prove touches(site, touched) and not is_filled(solid, touched)
  square_grows(point.x - site.x, gap(point.x, cube.x))
  square_grows(point.y - site.y, gap(point.y, cube.y))
  square_grows(point.z - site.z, gap(point.z, cube.z))

  // The site costs nothing, and is no farther than the cube.
  prove length_at(costs, site) == 0 and apart(point, site) <= to_cube(point, cube)
}

// Some empty cube, just beyond the grid's shortest side, is no farther than `infinity`.
proof fn edge_is_near(solid: Grid<Bool>, costs: Grid<u32>, point: Point) {
  require is_lattice(solid, costs.size), costs.has(point)
  claim any cube: Point {
    not is_filled(solid, cube) and to_cube(point, cube) <= infinity(solid)
  }

  spec side = min(solid.size.x, min(solid.size.y, solid.size.z))
  spec axis: Axis = if side == solid.size.x { :x } else if side == solid.size.y { :y } else { :z }
  spec beyond = if axis.of(point) <= side { -1 } else { side }
  spec cube = axis.moved(Point { x: point.x / 2, y: point.y / 2, z: point.z / 2 }, beyond)
  square_grows(gap(axis.of(point), beyond), side)
  prove not is_filled(solid, cube) and to_cube(point, cube) <= infinity(solid)
}

proof fn nearest_is_distance(solid: Grid<Bool>, costs: Grid<u32>, point: Point, value: Int) {
  require are_starting_costs(solid, costs), costs.has(point), is_nearest(costs, point, value)
  claim is_distance(solid, point, value)

  prove every cube: Point {
    if not is_filled(solid, cube) { value <= to_cube(point, cube) }
  } by {
    no_cube_is_nearer(solid, costs, point, value, cube)
  }

  prove every site: Point {
    if costs.has(site) and value == length_at(costs, site) + apart(point, site) {
      any cube: Point { not is_filled(solid, cube) and to_cube(point, cube) <= value }
    }
  } by {
    edge_is_near(solid, costs, point)
    prove every cube: Point {
      if touches(site, cube) { to_cube(point, cube) <= apart(point, site) }
    } by {
      square_grows(gap(point.x, cube.x), (point.x - site.x).abs())
      square_grows(gap(point.y, cube.y), (point.y - site.y).abs())
      square_grows(gap(point.z, cube.z), (point.z - site.z).abs())
    }
  }
}
