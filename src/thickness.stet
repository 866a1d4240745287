// All that's measured of a part, before any limit is applied.
import ./balls
import ./bumps
import ./distance
import ./grid { Grid, Point, neighbor_steps }

// Each grid has a whole squared length for every cube, which is 0 for an empty one.
pub data Measurement {
  depth: Grid<u32>,  // from the cube's center to the outside, in half cubes
  ball: Grid<u32>,   // the diameter of the largest ball that covers the cube, in cubes
  wall: Grid<u32>,   // the thickness that the cube is judged by, in cubes
}

pub fn measure(solid: Grid<Bool>) -> Measurement {
  field = distance.to_outside(solid)
  depth = depths(solid.size, field)
  ball = balls.largest_covering(solid, field)
  wall = fill_bumps(fill_corners(ball, depth), solid)
  Measurement { depth, ball, wall }
}

fn depths(size: Point, field: Grid<u32>) -> Grid<u32> {
  Grid.of(size, cube => field.at(distance.center(cube)))
}

// Whether sqrt(inner) >= sqrt(outer) + 2, without taking a root.
fn is_a_cube_deeper(inner: u32, outer: u32) -> Bool {
  excess = i128(inner) - i128(outer) - 4
  excess >= 0 and excess * excess >= 16 * i128(outer)
}

// No large ball reaches into a square edge, or into the steps of a curved surface, though neither
// is a thin wall. What sets them apart from one is that a single step inward gains a whole cube of
// depth. So a cube takes the wall of any such neighbor, if that's thicker than its own.
fn fill_corners(take wall: Grid<u32>, depth: Grid<u32>) -> Grid<u32> {
  var deepest_first = List<Int>()
  for index, value in depth.cells {
    if value > 0 { deepest_first.push(index) }
  }

  deepest_first.sort_by_int(index => -Int(depth.cells[index]))

  for index in deepest_first {
    cube = depth.point(index)
    for step in neighbor_steps {
      inner = cube.plus(step)
      if depth.has(inner) and is_a_cube_deeper(depth.at(inner), depth.cells[index]) {
        wall.cells[index] = max(wall.cells[index], wall.at(inner))
      }
    }
  }

  wall
}

// Gives each cube of a bump the wall of the nearest cube under it, or the thickest of those.
fn fill_bumps(take wall: Grid<u32>, solid: Grid<Bool>) -> Grid<u32> {
  proud = bumps.find(solid)
  if proud.is_empty() { return wall }
  var shaved = copy solid
  for cube in proud { shaved.cells[shaved.index(cube)] = false }

  // A bump adds to the depth of the cubes below it, which can hide that they're in a square edge.
  wall = fill_corners(wall, depths(shaved.size, distance.to_outside(shaved)))
  for cube in proud {
    under = neighbor_steps
        .map(step => cube.plus(step))
        .filter(other => shaved.has(other) and shaved.at(other))
        .min_by(other => (cube.squared_distance(other), -Int(wall.at(other))))
      else panic("a bump lies on a wall")
    wall.cells[wall.index(cube)] = max(wall.at(cube), wall.at(under))
  }

  wall
}
