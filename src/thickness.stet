// All that's measured of a part, before any limit is applied.
import ./balls { are_balls_of }
import ./bumps
import ./distance { center, is_distance, is_field_of, to_cube }
import ./grid { Grid, Point, is_filled, length_at, neighbor_steps, share_face }
import ./grooves
import ./low_ribs
import ./narrowing { Narrowing }
import ./necks

// Each grid has a whole squared length for every cube, which is 0 for an empty one.
pub type Measurement {
  pub readonly depth: Grid<u32>,  // from the cube's center to the outside, in half cubes
  pub readonly ball: Grid<u32>,   // the diameter of the largest ball that covers the cube, in cubes
  pub readonly wall: Grid<u32>,   // the thickness that the cube is judged by, in cubes

  // The wall, or the width of a neck or a rib at the cube if that's less. Unlike the wall, it can
  // be below the ball. A hollow is held to this too.
  pub readonly narrowest: Grid<u32>,
}
  claim @depth.size == @wall.size and @ball.size == @wall.size and @narrowest.size == @wall.size
  claim every cube: Point {
    (length_at(@narrowest, cube) > 0) == (length_at(@wall, cube) > 0)
  }
  claim every cube: Point {
    (length_at(@depth, cube) > 0) == (length_at(@wall, cube) > 0)
  }
  claim is_buried_where_deep(@depth)

// A cube that's more than half a cube deep has plastic on each of its faces.
pub spec fn is_buried_where_deep(depth: Grid<u32>) -> Bool {
  opaque

  every cube: Point {
    every other: Point {
      if length_at(depth, cube) > 1 and share_face(cube, other) { length_at(depth, other) > 0 }
    }
  }
}

pub spec fn are_depths_of(solid: Grid<Bool>, depth: Grid<u32>) -> Bool {
  depth.size == solid.size and every cube: Point {
    if solid.has(cube) { is_distance(solid, center(cube), length_at(depth, cube)) }
  }
}

pub fn measure(solid: Grid<Bool>) -> Measurement {
  claim are_depths_of(solid, result.depth)
  claim are_balls_of(solid, result.ball)

  // Just the part's cubes have a wall, and none is judged thinner than its ball.
  claim result.wall.size == solid.size
  claim every cube: Point { (length_at(result.wall, cube) > 0) == is_filled(solid, cube) }
  claim every cube: Point { length_at(result.wall, cube) >= length_at(result.ball, cube) }

  field = distance.to_outside(solid)
  depth = depths(solid, field)
  var pinches = necks.find(field)
  ball = balls.largest_covering(solid, field)
  var wall = fill_corners(ball, depth)

  // A bump adds to the depth of the cubes below it, which can hide that they're in a square edge.
  // It isn't a neck either, so both are judged again without the bumps.
  proud = bumps.find(solid)
  shaved = without(solid, proud)
  if not proud.is_empty() {
    shaved_field = distance.to_outside(shaved)
    wall = fill_corners(wall, depths(shaved, shaved_field))
    pinches = necks.find(shaved_field)
  }

  wall = fill_bumps(uncover_necks(wall, ball, pinches), proud, shaved)

  // This comes after the bumps, since the rim of a neck in a narrow groove can pass for a bump.
  grooved = grooves.hidden_necks(solid, depth, wall)
  wall = uncover_necks(wall, ball, grooved)
  ribs = low_ribs.hidden(solid, depth, wall)
  wall = uncover(wall, ball, ribs)
  Measurement { depth, ball, wall, narrowest: narrowed(wall, pinches + ribs) }
}

fn depths(solid: Grid<Bool>, field: Grid<u32>) -> Grid<u32> {
  proved require is_field_of(solid, field)
  claim are_depths_of(solid, result)
  claim every cube: Point { (length_at(result, cube) > 0) == is_filled(solid, cube) }
  claim is_buried_where_deep(result)

  depth = Grid.of(solid.size, cube => field.at(center(cube)))
  prove are_depths_of(solid, depth)
  prove every cube: Point { (length_at(depth, cube) > 0) == is_filled(solid, cube) } by {
    depth_shows_surface(solid, depth, cube)
  }

  prove every cube: Point {
    every other: Point {
      if length_at(depth, cube) > 1 and share_face(cube, other) { is_filled(solid, other) }
    }
  }

  depth
}

proof fn depth_shows_surface(solid: Grid<Bool>, depth: Grid<u32>, cube: Point) {
  require are_depths_of(solid, depth)
  claim (length_at(depth, cube) > 0) == is_filled(solid, cube)
  claim every other: Point {
    if length_at(depth, cube) > 1 and share_face(cube, other) { is_filled(solid, other) }
  }

  if solid.has(cube) {
    spec point = center(cube)
    prove to_cube(point, cube) == 0
    prove every other: Point { other == cube or to_cube(point, other) > 0 }
    prove every other: Point {
      if share_face(cube, other) { to_cube(point, other) == 1 }
    }
  }
}

// Whether sqrt(inner) >= sqrt(outer) + 2, without taking a root.
fn is_a_cube_deeper(inner: u32, outer: u32) -> Bool {
  excess = i128(inner) - i128(outer) - 4
  excess >= 0 and excess * excess >= 16 * i128(outer)
}

// No wall has got thinner, and only the cubes that may change have changed.
spec fn is_thickened(before: Grid<u32>, after: Grid<u32>, may_change: fn(Point) -> Bool) -> Bool {
  after.size == before.size and every cube: Point {
    length_at(after, cube) == length_at(before, cube)
      or (may_change(cube) and length_at(after, cube) > length_at(before, cube))
  }
}

// No large ball reaches into a square edge, or into the steps of a curved surface, though neither
// is a thin wall. What sets them apart from one is that a single step inward gains a whole cube of
// depth. So a cube takes the wall of any such neighbor, if that's thicker than its own.
fn fill_corners(take wall: Grid<u32>, depth: Grid<u32>) -> Grid<u32> {
  proved require wall.size == depth.size
  claim is_thickened(old wall, result, cube => length_at(depth, cube) > 0)

  var deepest_first = List<Int>()
  for index, value in depth.cells {
    if value > 0 { deepest_first.push(index) }
  }

  deepest_first.sort_by_int(index => -Int(depth.cells[index]))

  for index in deepest_first {
    invariant wall.size == depth.size
      and is_thickened(old wall, wall, cube => length_at(depth, cube) > 0)

    cube = depth.point(index)
    prove length_at(depth, cube) > 0
    for step in neighbor_steps {
      inner = cube.plus(step)
      if depth.has(inner) and is_a_cube_deeper(depth.at(inner), depth.cells[index]) {
        wall.set(cube, max(wall.at(cube), wall.at(inner)))
      }
    }
  }

  wall
}

fn without(solid: Grid<Bool>, proud: Set<Point>) -> Grid<Bool> {
  claim result.size == solid.size
  claim every cube in proud { is_filled(solid, cube) }
  claim every cube: Point {
    if is_filled(result, cube) { is_filled(solid, cube) }
  }

  if not proud.all(cube => solid.is_plastic(cube)) { panic("a bump is part of the part") }

  var shaved = copy solid
  for cube in proud { shaved.set(cube, false) }

  shaved
}

// A short neck's cubes lie in the edges of what it joins, and have taken those walls. So where that
// hides the neck, they go back to its width or their ball.
fn uncover_necks(take wall: Grid<u32>, ball: Grid<u32>, pinches: [Narrowing]) -> Grid<u32> {
  proved require is_thickened(ball, wall, cube => length_at(ball, cube) > 0)
  claim is_thickened(ball, result, cube => length_at(ball, cube) > 0)

  hidden = pinches.filter(neck => necks.hides(wall, neck.cubes, neck.width_squared))
  uncover(wall, ball, hidden)
}

fn uncover(take wall: Grid<u32>, ball: Grid<u32>, hidden: [Narrowing]) -> Grid<u32> {
  proved require is_thickened(ball, wall, cube => length_at(ball, cube) > 0)
  claim is_thickened(ball, result, cube => length_at(ball, cube) > 0)

  for neck in hidden {
    invariant is_thickened(ball, wall, cube => length_at(ball, cube) > 0)

    for cube in neck.cubes {
      if not wall.has(cube) { panic("a neck is part of the part") }
      wall.set(cube, min(wall.at(cube), max(neck.width_squared, ball.at(cube))))
    }
  }

  wall
}

fn narrowed(wall: Grid<u32>, pinches: [Narrowing]) -> Grid<u32> {
  claim is_thickened(result, wall, cube => length_at(result, cube) > 0)

  var narrowest = copy wall
  for neck in pinches {
    invariant is_thickened(narrowest, wall, cube => length_at(narrowest, cube) > 0)

    for cube in neck.cubes {
      if not wall.has(cube) { panic("a neck is part of the part") }
      narrowest.set(cube, min(narrowest.at(cube), neck.width_squared))
    }
  }

  narrowest
}

// Gives each cube of a bump the wall of the nearest cube under it, or the thickest of those.
fn fill_bumps(take wall: Grid<u32>, proud: Set<Point>, shaved: Grid<Bool>) -> Grid<u32> {
  proved require every cube in proud { wall.has(cube) }
  claim is_thickened(old wall, result, cube => proud.has(cube))

  for cube in proud {
    under = neighbor_steps
        .map(step => cube.plus(step))
        .filter(other => shaved.is_plastic(other))
        .min_by(other => (cube.squared_distance(other), -Int(wall.at(other))))
      else panic("a bump lies on a wall")
    wall.set(cube, max(wall.at(cube), wall.at(under)))
  }

  wall
}
