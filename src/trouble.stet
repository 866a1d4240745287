// Decides which cubes break the limits.
import ./grid { Grid, Point, apart, face_steps, is_filled, length_at, share_face, steps_apart }
import ./limits { Limits }

pub type Trouble = heavy | thin | abrupt

// The rules that README.md gives for --min, --max and --ratio, with both sides squared.
pub spec fn Trouble.applies(self, cube: Point, wall: Grid<u32>, limits: Limits) -> Bool {
  opaque

  own = length_at(wall, cube)
  own > 0 and match self {
    :heavy => own * limits.cube.units * limits.cube.units > limits.max.units * limits.max.units
    :thin => own * limits.cube.units * limits.cube.units < limits.min.units * limits.min.units
    :abrupt => any other: Point {
      is_nearby(wall, cube, other)
        and length_at(wall, other) * 1_000_000_000_000
          > own * limits.ratio.units * limits.ratio.units
    }
  }
}

// `other` is within the cube's own thickness of it, along an axis and through plastic.
pub spec fn is_nearby(wall: Grid<u32>, cube: Point, other: Point) -> Bool {
  opaque

  Int(cube.x != other.x) + Int(cube.y != other.y) + Int(cube.z != other.z) <= 1
    and apart(cube, other) <= length_at(wall, cube)
    and every point: Point {
      if is_between(cube, point, other) { length_at(wall, point) > 0 }
    }
}

pub spec fn is_between(from: Point, point: Point, to: Point) -> Bool {
  min(from.x, to.x) <= point.x <= max(from.x, to.x)
    and min(from.y, to.y) <= point.y <= max(from.y, to.y)
    and min(from.z, to.z) <= point.z <= max(from.z, to.z)
}

pub fn Trouble.is_at(self, cube: Point, wall: Grid<u32>, limits: Limits) -> Bool {
  claim if wall.has(cube) { result == @applies(cube, wall, limits) }

  own = wall.at(cube)
  if own == 0 { return false }
  match self {
    :heavy => limits.is_heavy(own)
    :thin => limits.is_thin(own)
    :abrupt => limits.is_abrupt(own, thickest_nearby(wall, cube))
  }
}

// Marks the cubes that have this kind of trouble.
pub fn Trouble.cubes(self, wall: Grid<u32>, limits: Limits) -> Grid<Bool> {
  claim every cube: Point { is_filled(result, cube) == @applies(cube, wall, limits) }

  thickest = wall.cells.max() else panic("a part has at least one cell")
  prove every cube: Point { length_at(wall, cube) <= thickest }
  Grid.of(wall.size, cube => {
    // Trying the whole part's thickest wall first spares the cubes with the longest searches.
    own = wall.at(cube)
    if self is :abrupt and own > 0 and not limits.is_abrupt(own, thickest) { return false }
    @is_at(cube, wall, limits)
  })
}

// Looks through the plastic along each axis, for as far as the cube's own wall is thick. Looking
// only at the next cube would miss a step in a finely built part, since the balls bulge into the
// thinner wall and spread the change over several cubes.
pub fn thickest_nearby(wall: Grid<u32>, cube: Point) -> u32 {
  claim if length_at(wall, cube) > 0 { is_nearby_wall(wall, cube, result) }
  claim every other: Point {
    if is_nearby(wall, cube, other) { length_at(wall, other) <= result }
  }

  reach = Int(wall.at(cube)).isqrt()
  var thickest = wall.at(cube)
  for n, step in face_steps {
    invariant every other: Point {
      if is_nearby(wall, cube, other)
          and (other == cube or face_steps[..n].has(toward(cube, other))) {
        length_at(wall, other) <= thickest
      }
    }

    thickest = max(thickest, thickest_toward(wall, cube, step, reach))
  }

  thickest
}

// Returns 0 if the first step leaves the plastic.
fn thickest_toward(wall: Grid<u32>, cube: Point, step: Point, reach: Int) -> u32 {
  proved require share_face(Point(0, 0, 0), step), reach >= 0
  proved require if wall.has(cube) {
    reach * reach <= length_at(wall, cube) < (reach + 1) * (reach + 1)
  }

  claim if length_at(wall, cube) > 0 { result == 0 or is_nearby_wall(wall, cube, result) }
  claim every other: Point {
    if is_nearby(wall, cube, other) and toward(cube, other) == step {
      length_at(wall, other) <= result
    }
  }

  var thickest: u32 = 0, last = cube
  for count in 0..reach {
    invariant steps_apart(cube, last) == count and (count == 0 or toward(cube, last) == step)
    invariant every point: Point {
      if is_between(cube, point, last) and point != cube { 0 < length_at(wall, point) <= thickest }
    }

    invariant if length_at(wall, cube) > 0 { thickest == 0 or is_nearby_wall(wall, cube, thickest) }

    next = last.plus(step)
    if not wall.is_plastic(next) {
      prove every other: Point {
        if is_nearby(wall, cube, other) and toward(cube, other) == step {
          not is_between(cube, next, other)
        }
      }

      return thickest
    }

    prove apart(cube, next) == (count + 1) * (count + 1)
    prove if length_at(wall, cube) > 0 { is_nearby(wall, cube, next) }
    (thickest, last) = (max(thickest, wall.at(next)), next)
  }

  prove every other: Point {
    if is_nearby(wall, cube, other) { steps_apart(cube, other) <= reach }
  } by {
    prove wall.has(cube) by { prove is_between(cube, cube, other) }
    prove apart(cube, other) == steps_apart(cube, other) * steps_apart(cube, other)
  }

  thickest
}

spec fn is_nearby_wall(wall: Grid<u32>, cube: Point, thickness: Int) -> Bool {
  any other: Point {
    is_nearby(wall, cube, other) and length_at(wall, other) == thickness
  }
}

spec fn toward(from: Point, to: Point) -> Point {
  Point { x: (to.x - from.x).sign(), y: (to.y - from.y).sign(), z: (to.z - from.z).sign() }
}
