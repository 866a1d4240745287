// Why lines of cells, transformed one at a time, give distances in three dimensions.
part of distance

// The `length` cells from `first` on that are `stride` apart.
spec fn line(cells: [u32], first: Int, length: Int, stride: Int) -> [u32] {
  opaque

  require length >= 0
  claim result.size == length
  claim every at in 0..length { result[at] == (cells.get(first + at * stride) else 0) }

  range_list(0, length).map(at => cells.get(first + at * stride) else 0)
}

// Each line of the slab that begins at `start` has become its lower envelope.
spec fn is_slab_done(before: [u32], after: [u32], start: Int, length: Int, stride: Int) -> Bool {
  opaque

  require length >= 0

  every first in 0..stride {
    is_lower_envelope(
      line(before, start + first, length, stride),
      line(after, start + first, length, stride),
    )
  }
}

// Each point lies on one line of one slab, and the sites on that line are its cells.
proof fn line_through(
  before: Grid<u32>,
  after: Grid<u32>,
  axis: Axis,
  point: Point,
  length: Int,
  stride: Int,
) {
  require after.size == before.size, before.has(point)
  require length == axis.of(before.size)
  require stride == match axis {
    :x => 1
    :y => before.size.x
    :z => before.size.x * before.size.y
  }

  require every slab in 0..before.cells.size / (length * stride) {
    is_slab_done(before.cells, after.cells, slab * (length * stride), length, stride)
  }

  claim is_lowest(before, axis, point, length_at(after, point))

  spec size = before.size
  spec slab = match axis {
    :x => point.z * size.y + point.y
    :y => point.z
    :z => 0
  }

  spec slabs = match axis {
    :x => size.z * size.y
    :y => size.z
    :z => 1
  }

  spec first = match axis {
    :x => 0
    :y => point.x
    :z => point.y * size.x + point.x
  }

  spec start = slab * (length * stride)
  prove before.cells.size == slabs * (length * stride) by { cases axis }
  prove before.cells.size / (length * stride) == slabs by {
    index_splits(slabs, 0, length * stride)
  }

  prove 0 <= slab < slabs and 0 <= first < stride by { cases axis }
  prove is_slab_done(before.cells, after.cells, start, length, stride)
  spec costs = line(before.cells, start + first, length, stride)
  spec lowest = line(after.cells, start + first, length, stride)
  prove is_lower_envelope(costs, lowest)
  prove every site in 0..length {
    index_in(size, axis.moved(point, site)) == start + first + site * stride
  } by {
    cases axis
  }

  prove every site in 0..length {
    costs[site] == length_at(before, axis.moved(point, site))
      and lowest[site] == length_at(after, axis.moved(point, site))
  } by {
    prove before.has(axis.moved(point, site))
    prove index_in(size, axis.moved(point, site)) == start + first + site * stride
  }

  prove every site in 0..length {
    total(costs, site, axis.of(point)) == by_way_of(before, axis, point, site)
  }

  prove axis.moved(point, axis.of(point)) == point
  prove lowest[axis.of(point)] == length_at(after, point)
}

// Whether a slab is done depends only on its own cells, wherever they're kept.
proof fn slab_moves(
  before: [u32],
  after: [u32],
  start: Int,
  other_before: [u32],
  other_after: [u32],
  other_start: Int,
  length: Int,
  stride: Int,
) {
  require length > 0, stride > 0, is_slab_done(before, after, start, length, stride)
  require every at in 0..length * stride {
    before.get(start + at) == other_before.get(other_start + at)
      and after.get(start + at) == other_after.get(other_start + at)
  }

  claim is_slab_done(other_before, other_after, other_start, length, stride)

  prove every first in 0..stride {
    line(before, start + first, length, stride)
        == line(other_before, other_start + first, length, stride)
      and line(after, start + first, length, stride)
        == line(other_after, other_start + first, length, stride)
  } by {
    prove every at in 0..length { 0 <= first + at * stride < length * stride }
  }
}
