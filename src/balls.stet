// Finds the largest inscribed ball that covers each cube, by having the cube's center inside it.
//
// Painting every ball would take time that grows with the cube of the thickness. So each cube
// searches an octree of the balls instead, and skips any block whose largest ball is too small to
// matter or too far away to reach it.
import ./distance { center, is_distance, is_field_of, to_cube }
import ./grid {
  Bounds, Grid, Point, apart, has_own_index, is_filled, length_at, square, square_grows,
}

part proofs/balls

// A ball of this squared diameter, centered at a lattice point, reaches into no empty cube.
pub spec fn fits(solid: Grid<Bool>, point: Point, ball: Int) -> Bool {
  opaque

  every cube: Point { is_filled(solid, cube) or ball <= to_cube(point, cube) }
}

// The ball has the cube's center inside it.
pub spec fn covers(point: Point, ball: Int, cube: Point) -> Bool {
  square(2 * cube.x + 1 - point.x)
      + square(2 * cube.y + 1 - point.y)
      + square(2 * cube.z + 1 - point.z)
    < ball
}

// A ball of this size fits in the part and covers the cube, and no larger one does.
pub spec fn is_largest_ball(solid: Grid<Bool>, cube: Point, ball: Int) -> Bool {
  opaque

  (any point: Point { fits(solid, point, ball) and covers(point, ball, cube) })
    and every point: Point {
      every larger: Int {
        if fits(solid, point, larger) and covers(point, larger, cube) { larger <= ball }
      }
    }
}

pub spec fn are_balls_of(solid: Grid<Bool>, balls: Grid<u32>) -> Bool {
  balls.size == solid.size and every cube: Point {
    if is_filled(solid, cube) {
      length_at(balls, cube) > 0 and is_largest_ball(solid, cube, length_at(balls, cube))
    } else {
      length_at(balls, cube) == 0
    }
  }
}

// Level 0 has the ball at each lattice point. Each cell of a later level has the largest of the
// eight below it, and the last level is one cell.
type Octree { levels: List<Grid<u32>> }
  claim @levels.size > 0 and @levels[@levels.size - 1].cells.size == 1
  claim every level in 1..@levels.size { is_coarser(@levels[level - 1], @levels[level]) }

const octants = [
  Point(0, 0, 0),
  Point(1, 0, 0),
  Point(0, 1, 0),
  Point(1, 1, 0),
  Point(0, 0, 1),
  Point(1, 0, 1),
  Point(0, 1, 1),
  Point(1, 1, 1),
]

fn child(block: Point, octant: Point) -> Point { block.map(n => 2 * n).plus(octant) }

fn largest_child(fine: Grid<u32>, block: Point) -> u32 {
  claim every inner: Point {
    if parent(inner) == block { length_at(fine, inner) <= result }
  }

  var largest: u32 = 0
  for n, octant in octants {
    invariant every inner: Point {
      if parent(inner) == block and octant_of(inner) < n { length_at(fine, inner) <= largest }
    }

    inner = child(block, octant)

    if fine.has(inner) { largest = max(largest, fine.at(inner)) }
  }

  largest
}

fn coarsened(fine: Grid<u32>) -> Grid<u32> {
  claim is_coarser(fine, result)

  Grid.of(fine.size.map(side => side.ceil_div(2)), block => largest_child(fine, block))
}

fn Octree.new(take field: Grid<u32>) -> Octree {
  claim result.levels[0] == field

  var levels: List<Grid<u32>> = [field]
  while levels[levels.size - 1].cells.size > 1 { levels.push(coarsened(levels[levels.size - 1])) }
  Octree { levels }
}

// No ball that's centered in this block and covers `target` is larger than the result. At level 0,
// a result other than 0 is such a ball.
fn Octree.ceiling(self, level: Int, block: Point, target: Point) -> u32 {
  proved require 0 <= level < @levels.size
  claim is_ceiling(@levels[0], level, block, target, result)
  claim if level == 0 { is_ball_or_zero(@levels[0], target, result) }

  prove every point: Point {
    if @levels[0].has(point) {
      @levels[level].has(ancestor(point, level))
        and length_at(@levels[0], point) <= length_at(@levels[level], ancestor(point, level))
    }
  } by {
    ancestors_are_larger(self, point, level)
  }

  if not @levels[level].has(block) { return 0 }
  largest = @levels[level].at(block)
  centers = Bounds { low: block.map(n => n << level), high: block.map(n => ((n + 1) << level) - 1) }
  prove every point: Point {
    if ancestor(point, level) == block {
      apart(target, centers.nearest(target)) <= apart(target, point)
    }
  } by {
    nearest_is_nearest(centers, target, point)
  }

  if target.squared_distance(centers.nearest(target)) < largest { largest } else { 0 }
}

// Raises `best` to the largest ball that's centered in this block and covers `target`.
fn Octree.search(self, level: Int, block: Point, target: Point, edit best: u32) {
  proved require 0 < level < @levels.size, is_ball_or_zero(@levels[0], target, best)
  claim best >= old best and is_ball_or_zero(@levels[0], target, best)
  claim is_ceiling(@levels[0], level, block, target, best)

  spec field = @levels[0]
  var ceilings = [u32(0); 8]
  for n, octant in octants {
    invariant every done in 0..n {
      is_child_ceiling(field, level, block, done, target, ceilings[done])
    }

    invariant every done in 0..n { level > 1 or is_ball_or_zero(field, target, ceilings[done]) }

    ceilings[n] = @ceiling(level - 1, child(block, octant), target)
  }

  // The most promising child goes first, since its answer tends to rule out the others.
  loop {
    invariant best >= old best and is_ball_or_zero(field, target, best)
    invariant every n in 0..8 {
      is_child_ceiling(field, level, block, n, target, max(best, ceilings[n]))
    }

    invariant every n in 0..8 { level > 1 or is_ball_or_zero(field, target, ceilings[n]) }

    var next = 0
    for n in 1..8 {
      if ceilings[n] > ceilings[next] { next = n }
    }

    ceiling = replace(edit ceilings[next], 0)
    if ceiling <= best { return }
    if level == 1 {
      best = ceiling
    } else {
      @search(level - 1, child(block, octants[next]), target, edit best)
    }
  }
}

fn Octree.largest_covering(self, cube: Point) -> u32 {
  require @levels.size > 1
  claim every solid: Grid<Bool> {
    if is_field_of(solid, @levels[0]) and is_filled(solid, cube) {
      result > 0 and is_largest_ball(solid, cube, result)
    }
  }

  var best: u32 = 0
  target = center(cube)
  @search(@levels.size - 1, Point(0, 0, 0), target, edit best)
  prove every point: Point {
    if reaches(@levels[0], point, target) { length_at(@levels[0], point) <= best }
  } by {
    ancestors_are_larger(self, point, @levels.size - 1)
  }

  prove every solid: Grid<Bool> {
    if is_field_of(solid, @levels[0]) and is_filled(solid, cube) {
      best > 0 and is_largest_ball(solid, cube, best)
    }
  } by {
    best_is_largest(solid, @levels[0], cube, target, best)
  }

  best
}

// Returns each cube's ball as its squared diameter, or 0 for an empty cube. `field` has the
// distances to the outside of `solid`.
pub fn largest_covering(solid: Grid<Bool>, take field: Grid<u32>) -> Grid<u32> {
  proved require is_field_of(solid, field)
  claim are_balls_of(solid, result)

  tree = Octree(field)
  Grid.of(solid.size, cube => if solid.at(cube) { tree.largest_covering(cube) } else { 0 })
}
