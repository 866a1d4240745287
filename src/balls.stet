// Finds the largest inscribed ball that covers each cube, by having the cube's center inside it.
//
// Painting every ball would take time that grows with the cube of the thickness. So each cube
// searches an octree of the balls instead, and skips any block whose largest ball is too small to
// matter or too far away to reach it.
import ./distance { center }
import ./grid { Bounds, Grid, Point }

// Level 0 has the ball at each lattice point. Each cell of a later level has the largest of the
// eight below it, and the last level is one cell.
type Octree { levels: List<Grid<u32>> }

const octants: List<Point> = List.filled_by(8, n => Point(n % 2, n / 2 % 2, n / 4))

fn child(block: Point, octant: Point) -> Point { block.map(n => 2 * n).plus(octant) }

fn coarsened(fine: Grid<u32>) -> Grid<u32> {
  Grid.of(fine.size.map(side => side.ceil_div(2)), block => {
    var largest: u32 = 0
    for octant in octants {
      inner = child(block, octant)
      if fine.has(inner) { largest = max(largest, fine.at(inner)) }
    }

    largest
  })
}

fn Octree.new(take field: Grid<u32>) -> Octree {
  var levels: List<Grid<u32>> = [field]
  while levels[levels.size - 1].cells.size > 1 { levels.push(coarsened(levels[levels.size - 1])) }
  Octree { levels }
}

// No ball that's centered in this block and covers `target` is larger than the result. At level 0,
// a result other than 0 is such a ball.
fn Octree.ceiling(self, level: Int, block: Point, target: Point) -> u32 {
  if not @levels[level].has(block) { return 0 }
  largest = @levels[level].at(block)
  centers = Bounds { low: block.map(n => n << level), high: block.map(n => ((n + 1) << level) - 1) }
  if target.squared_distance(centers.nearest(target)) < largest { largest } else { 0 }
}

// Raises `best` to the largest ball that's centered in this block and covers `target`.
fn Octree.search(self, level: Int, block: Point, target: Point, edit best: u32) {
  var ceilings = [u32(0); 8]
  for n, octant in octants {
    ceilings[n] = @ceiling(level - 1, child(block, octant), target)
  }

  // The most promising child goes first, since its answer tends to rule out the others.
  loop {
    var next = 0
    for n in 1..8 {
      if ceilings[n] > ceilings[next] { next = n }
    }

    ceiling = replace(edit ceilings[next], 0)
    if ceiling <= best { return }
    if level == 1 {
      best = ceiling
    } else {
      @search(level - 1, child(block, octants[next]), target, edit best)
    }
  }
}

// Returns each cube's ball as its squared diameter, or 0 for an empty cube. `field` has the
// distances to the outside of `solid`.
pub fn largest_covering(solid: Grid<Bool>, take field: Grid<u32>) -> Grid<u32> {
  tree = Octree(field)
  Grid.of(solid.size, cube => {
    var best: u32 = 0
    if solid.at(cube) {
      tree.search(tree.levels.size - 1, Point(0, 0, 0), center(cube), edit best)
    }

    best
  })
}
