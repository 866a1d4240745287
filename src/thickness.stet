// All that's measured of a part, before any limit is applied.
import ./balls { are_balls_of }
import ./bumps
import ./distance { center, is_distance, is_field_of, to_cube }
import ./grid { Grid, Point, is_filled, length_at, neighbor_steps, share_face }
import ./grooves
import ./low_ribs
import ./narrowing { Narrowing }
import ./necks

// Each grid has a whole squared length for every cube, which is 0 for an empty one.
pub type Measurement {
  pub readonly depth: Grid<u32>,  // from the cube's center to the outside, in half cubes
  pub readonly ball: Grid<u32>,   // the diameter of the largest ball that covers the cube, in cubes
  pub readonly wall: Grid<u32>,   // the thickness that the cube is judged by, in cubes

  // The wall, or the width of a square neck or a low rib at the cube if that's less. Unlike the
  // wall, it can be below the ball. A hollow is held to this too. A neck under a groove counts only
  // by its wall, since README.md promises the true width of no neck but a square one.
  pub readonly narrowest: Grid<u32>,
}
  claim @depth.size == @wall.size and @ball.size == @wall.size and @narrowest.size == @wall.size
  claim every cube: Point {
    (length_at(@narrowest, cube) > 0) == (length_at(@wall, cube) > 0)
  }
  claim every cube: Point {
    (length_at(@depth, cube) > 0) == (length_at(@wall, cube) > 0)
  }
  claim is_buried_where_deep(@depth)

// A cube that's more than half a cube deep has plastic on each of its faces.
pub spec fn is_buried_where_deep(depth: Grid<u32>) -> Bool {
  opaque

  every cube: Point {
    every other: Point {
      if length_at(depth, cube) > 1 and share_face(cube, other) { length_at(depth, other) > 0 }
    }
  }
}

pub spec fn are_depths_of(solid: Grid<Bool>, depth: Grid<u32>) -> Bool {
  depth.size == solid.size and every cube: Point {
    if solid.has(cube) { is_distance(solid, center(cube), length_at(depth, cube)) }
  }
}

pub fn measure(solid: Grid<Bool>) -> Measurement {
  claim are_depths_of(solid, result.depth)
  claim are_balls_of(solid, result.ball)

  // Just the part's cubes have a wall, and none is judged thinner than its ball.
  claim result.wall.size == solid.size
  claim every cube: Point { (length_at(result.wall, cube) > 0) == is_filled(solid, cube) }
  claim every cube: Point { length_at(result.wall, cube) >= length_at(result.ball, cube) }

  field = distance.to_outside(solid)
  depth = depths(solid, field)
  unshaved_necks = necks.find(field)  // The balls take the field, which is too large to copy.
  ball = balls.largest_covering(solid, field)
  Smoothed { walls, square_necks } = smoothed(solid, depth, ball, unshaved_necks)

  // Grooves come after the bumps, since the rim of a neck in a narrow groove can pass for a bump.
  grooved_necks = grooves.hidden_necks(solid, depth, walls)
  grooved = uncover(walls, ball, grooved_necks)

  // Low ribs come last. A neck is only hidden while all its cubes read too thick, so thinning a rib
  // that crosses it first would leave the rest of it as it was.
  ribs = low_ribs.hidden(solid, depth, grooved)
  wall = uncover(grooved, ball, ribs)
  Measurement { depth, ball, wall, narrowest: narrowed(wall, square_necks + ribs) }
}

// The walls once edges, steps and bumps have taken those behind them, and the square necks that
// were found on the way.
type Smoothed { walls: Grid<u32>, square_necks: List<Narrowing> }

// `unshaved_necks` are the square necks of the part as it is, which stand if it has no bumps.
fn smoothed(
  solid: Grid<Bool>,
  depth: Grid<u32>,
  ball: Grid<u32>,
  take unshaved_necks: List<Narrowing>,
) -> Smoothed {
  proved require depth.size == solid.size, ball.size == solid.size
  proved require every cube: Point {
    (length_at(depth, cube) > 0) == is_filled(solid, cube)
      and (length_at(ball, cube) > 0) == is_filled(solid, cube)
  }

  claim is_thickened(ball, result.walls, cube => length_at(ball, cube) > 0)

  // Edges and steps come first, since they're part of the walls that the rest is judged by.
  filled = fill_corners(ball, depth)
  proud = bumps.find(solid)
  shaved = without(solid, proud)
  Smoothed { walls, square_necks } = if proud.is_empty() {
    Smoothed { walls: filled, square_necks: unshaved_necks }
  } else {
    judge_shaved(filled, shaved)
  }

  // A short neck's cubes lie in the edges of what it joins, and have just taken those walls. That's
  // undone before the bumps take theirs, so that a bump on a neck reads as the neck does.
  hidden = square_necks.filter(neck => necks.hides(walls, neck.cubes, neck.width_squared))
  Smoothed { walls: fill_bumps(uncover(walls, ball, hidden), proud, shaved), square_necks }
}

// A bump adds to the depth of the cubes below it, which can hide that they're in a square edge. It
// isn't a neck either, so both are judged again without the bumps.
fn judge_shaved(take walls: Grid<u32>, shaved: Grid<Bool>) -> Smoothed {
  proved require walls.size == shaved.size
  claim is_thickened(old walls, result.walls, cube => is_filled(shaved, cube))

  field = distance.to_outside(shaved)
  Smoothed { walls: fill_corners(walls, depths(shaved, field)), square_necks: necks.find(field) }
}

fn depths(solid: Grid<Bool>, field: Grid<u32>) -> Grid<u32> {
  proved require is_field_of(solid, field)
  claim are_depths_of(solid, result)
  claim every cube: Point { (length_at(result, cube) > 0) == is_filled(solid, cube) }
  claim is_buried_where_deep(result)

  depth = Grid.of(solid.size, cube => field.at(center(cube)))
  prove are_depths_of(solid, depth)
  prove every cube: Point { (length_at(depth, cube) > 0) == is_filled(solid, cube) } by {
    depth_shows_surface(solid, depth, cube)
  }

  prove every cube: Point {
    every other: Point {
      if length_at(depth, cube) > 1 and share_face(cube, other) { is_filled(solid, other) }
    }
  }

  depth
}

proof fn depth_shows_surface(solid: Grid<Bool>, depth: Grid<u32>, cube: Point) {
  require are_depths_of(solid, depth)
  claim (length_at(depth, cube) > 0) == is_filled(solid, cube)
  claim every other: Point {
    if length_at(depth, cube) > 1 and share_face(cube, other) { is_filled(solid, other) }
  }

  if solid.has(cube) {
    spec point = center(cube)
    prove to_cube(point, cube) == 0
    prove every other: Point { other == cube or to_cube(point, other) > 0 }
    prove every other: Point {
      if share_face(cube, other) { to_cube(point, other) == 1 }
    }
  }
}

// Whether sqrt(inner) >= sqrt(outer) + 2, without taking a root.
fn is_a_cube_deeper(inner: u32, outer: u32) -> Bool {
  excess = i128(inner) - i128(outer) - 4
  excess >= 0 and excess * excess >= 16 * i128(outer)
}

// No wall has got thinner, and only the cubes that may change have changed.
spec fn is_thickened(before: Grid<u32>, after: Grid<u32>, may_change: fn(Point) -> Bool) -> Bool {
  after.size == before.size and every cube: Point {
    length_at(after, cube) == length_at(before, cube)
      or (may_change(cube) and length_at(after, cube) > length_at(before, cube))
  }
}

// No large ball reaches into a square edge, or into the steps of a curved surface, though neither
// is a thin wall. What sets them apart from one is that a single step inward gains a whole cube of
// depth. So a cube takes the wall of any such neighbor, if that's thicker than its own.
fn fill_corners(take wall: Grid<u32>, depth: Grid<u32>) -> Grid<u32> {
  proved require wall.size == depth.size
  claim is_thickened(old wall, result, cube => length_at(depth, cube) > 0)

  var deepest_first = List<Int>()
  for index, value in depth.cells {
    if value > 0 { deepest_first.push(index) }
  }

  deepest_first.sort_by_int(index => -Int(depth.cells[index]))

  for index in deepest_first {
    invariant wall.size == depth.size
      and is_thickened(old wall, wall, cube => length_at(depth, cube) > 0)

    cube = depth.point(index)
    prove length_at(depth, cube) > 0
    for step in neighbor_steps {
      inner = cube.plus(step)
      if depth.has(inner) and is_a_cube_deeper(depth.at(inner), depth.cells[index]) {
        wall.set(cube, max(wall.at(cube), wall.at(inner)))
      }
    }
  }

  wall
}

fn without(solid: Grid<Bool>, proud: Set<Point>) -> Grid<Bool> {
  claim result.size == solid.size
  claim every cube in proud { is_filled(solid, cube) }
  claim every cube: Point {
    if is_filled(result, cube) { is_filled(solid, cube) }
  }

  if not proud.all(cube => solid.is_plastic(cube)) { panic("a bump is part of the part") }

  var shaved = copy solid
  for cube in proud { shaved.set(cube, false) }

  shaved
}

// Takes each cube of a hidden neck or rib back to that one's width, or to its own ball if that's
// larger.
fn uncover(take wall: Grid<u32>, ball: Grid<u32>, hidden: [Narrowing]) -> Grid<u32> {
  proved require is_thickened(ball, wall, cube => length_at(ball, cube) > 0)
  claim is_thickened(ball, result, cube => length_at(ball, cube) > 0)

  for narrowing in hidden {
    invariant is_thickened(ball, wall, cube => length_at(ball, cube) > 0)

    for cube in narrowing.cubes {
      if not wall.has(cube) { panic("a neck or a rib is part of the part") }
      wall.set(cube, min(wall.at(cube), max(narrowing.width_squared, ball.at(cube))))
    }
  }

  wall
}

// Gives each cube of these necks and ribs their width, even if its ball is larger.
fn narrowed(wall: Grid<u32>, narrowings: [Narrowing]) -> Grid<u32> {
  claim is_thickened(result, wall, cube => length_at(result, cube) > 0)

  var narrowest = copy wall
  for narrowing in narrowings {
    invariant is_thickened(narrowest, wall, cube => length_at(narrowest, cube) > 0)

    for cube in narrowing.cubes {
      if not wall.has(cube) { panic("a neck or a rib is part of the part") }
      narrowest.set(cube, min(narrowest.at(cube), narrowing.width_squared))
    }
  }

  narrowest
}

// Gives each cube of a bump the wall of the nearest cube under it, or the thickest of those.
fn fill_bumps(take wall: Grid<u32>, proud: Set<Point>, shaved: Grid<Bool>) -> Grid<u32> {
  proved require every cube in proud { wall.has(cube) }
  claim is_thickened(old wall, result, cube => proud.has(cube))

  for cube in proud {
    under = neighbor_steps
        .map(step => cube.plus(step))
        .filter(other => shaved.is_plastic(other))
        .min_by(other => (cube.squared_distance(other), -Int(wall.at(other))))
      else panic("a bump lies on a wall")
    wall.set(cube, max(wall.at(cube), wall.at(under)))
  }

  wall
}
