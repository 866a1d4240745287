// Why a search of the octree misses no ball.
part of balls

// The block of the next level that has this one in it.
spec fn parent(block: Point) -> Point {
  Point { x: block.x.floor_div(2), y: block.y.floor_div(2), z: block.z.floor_div(2) }
}

// Where in `octants` a block lies within its parent.
spec fn octant_of(block: Point) -> Int {
  block.x.floor_mod(2) + 2 * block.y.floor_mod(2) + 4 * block.z.floor_mod(2)
}

// The block of this level that has the lattice point in it.
spec fn ancestor(point: Point, level: Int) -> Point {
  require level >= 0
  claim result.x << level <= point.x < (result.x + 1) << level
  claim result.y << level <= point.y < (result.y + 1) << level
  claim result.z << level <= point.z < (result.z + 1) << level

  if level == 0 { point } else { parent(ancestor(point, level - 1)) }
}

spec fn is_coarser(fine: Grid<u32>, coarse: Grid<u32>) -> Bool {
  every block: Point {
    if fine.has(block) {
      coarse.has(parent(block)) and length_at(fine, block) <= length_at(coarse, parent(block))
    }
  }
}

// The field's ball at this point has `target` inside it.
spec fn reaches(field: Grid<u32>, point: Point, target: Point) -> Bool {
  opaque

  claim if result { field.has(point) }

  apart(target, point) < length_at(field, point)
}

spec fn is_ball_or_zero(field: Grid<u32>, target: Point, ball: Int) -> Bool {
  ball == 0 or any point: Point {
    reaches(field, point, target) and length_at(field, point) == ball
  }
}

// No ball that's centered in the block and reaches `target` is larger than `ceiling`.
spec fn is_ceiling(
  field: Grid<u32>,
  level: Int,
  block: Point,
  target: Point,
  ceiling: Int,
) -> Bool {
  require level >= 0

  every point: Point {
    if ancestor(point, level) == block and reaches(field, point, target) {
      length_at(field, point) <= ceiling
    }
  }
}

// The same, for one octant of the block.
spec fn is_child_ceiling(
  field: Grid<u32>,
  level: Int,
  block: Point,
  octant: Int,
  target: Point,
  ceiling: Int,
) -> Bool {
  require level > 0

  every point: Point {
    if ancestor(point, level) == block
        and octant_of(ancestor(point, level - 1)) == octant
        and reaches(field, point, target) {
      length_at(field, point) <= ceiling
    }
  }
}

proof fn ancestors_are_larger(tree: Octree, point: Point, level: Int) {
  require 0 <= level < tree.levels.size, tree.levels[0].has(point)
  claim tree.levels[level].has(ancestor(point, level))
  claim length_at(tree.levels[0], point) <= length_at(tree.levels[level], ancestor(point, level))

  if level > 0 { ancestors_are_larger(tree, point, level - 1) }
}

proof fn nearest_is_nearest(box: Bounds, target: Point, point: Point) {
  require box.low.x <= point.x <= box.high.x,
    box.low.y <= point.y <= box.high.y,
    box.low.z <= point.z <= box.high.z
  claim apart(target, box.nearest(target)) <= apart(target, point)

  spec nearest = box.nearest(target)
  square_grows(target.x - nearest.x, (target.x - point.x).abs())
  square_grows(target.y - nearest.y, (target.y - point.y).abs())
  square_grows(target.z - nearest.z, (target.z - point.z).abs())
}

// The field has the largest ball that fits at each point, and none fits beyond it.
proof fn field_has_largest(solid: Grid<Bool>, field: Grid<u32>, point: Point) {
  require is_field_of(solid, field)
  claim if field.has(point) { fits(solid, point, length_at(field, point)) }
  claim every ball: Int {
    if fits(solid, point, ball) { ball <= length_at(field, point) }
  }

  if not field.has(point) {
    spec cube = parent(point)
    prove not is_filled(solid, cube) and to_cube(point, cube) == 0
  }
}

proof fn best_is_largest(
  solid: Grid<Bool>,
  field: Grid<u32>,
  cube: Point,
  target: Point,
  best: u32,
) {
  require is_field_of(solid, field), is_filled(solid, cube), is_ball_or_zero(field, target, best)
  require target.x == 2 * cube.x + 1, target.y == 2 * cube.y + 1, target.z == 2 * cube.z + 1
  require every point: Point {
    if reaches(field, point, target) { length_at(field, point) <= best }
  }

  claim best > 0 and is_largest_ball(solid, cube, best)

  // The ball at the cube's own center covers it, so there's always one.
  prove every other: Point { other == cube or to_cube(target, other) > 0 }
  prove is_distance(solid, target, length_at(field, target))

  prove every point: Point {
    if reaches(field, point, target) and length_at(field, point) == best {
      fits(solid, point, best) and covers(point, best, cube)
    }
  } by {
    field_has_largest(solid, field, point)
  }

  prove every point: Point {
    every larger: Int {
      if fits(solid, point, larger) and covers(point, larger, cube) { larger <= best }
    }
  }
}
