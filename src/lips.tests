import ./limits { Minimum, whole_limits }
import ./pockets { Cutter }
import ./shapes { rounded, shape, with_narrow_notch }
import ./spots
import ./thickness { measure }

// The thinnest lip that's left when the cubes with 4 <= x < 8, 4 <= y < 8 and z >= 4 are removed.
fn thinnest(is_filled: fn(Point) -> Bool) -> u32? {
  solid = shape(Point(12, 12, 10), is_filled)
  left = shape(solid.size, cube => {
    solid.at(cube) and not (4 <= cube.x < 8 and 4 <= cube.y < 8 and cube.z >= 4)
  })

  thin(solid.map(is_plastic => u32(Int(is_plastic))), left, :top, Limits { min: 3, max: 9 })
    .map(harm => harm.wall_squared)
    .min()
}

test "a lip is measured from the pocket to a pit, along a row or from corner to corner" {
  (x, y, wall): (Int, Int, u32?) =
    each((0, 5, none), (1, 5, 4), (1, 3, 4), (1, 2, 5), (1, 1, 8), (2, 2, 2), (3, 3, 0))
  expect thinnest(cube => cube.x != x or cube.y != y or cube.z < 8) == wall
  expect thinnest(cube => cube.x != x or cube.y != y or cube.z < 9) is none
}

test "a slot counts where it's undercut, and where it goes right through" {
  expect thinnest(cube => not (cube.x == 0 and cube.z >= 7) and not (cube.x == 1 and cube.z == 7))
    == 4
  expect thinnest(cube => cube.x != 1 or cube.y > 5) == 4
}

test "a lip is a bump only if it's one cube high all across" {
  expect thinnest(cube => cube.z < if cube.x < 2 { 8 } else if cube.x < 5 { 9 } else { 10 }) is none
  expect thinnest(cube => cube.z < if cube.x < 2 { 8 } else if cube.x == 3 { 9 } else { 10 }) == 4
}

fn lips_of_first_pocket(solid: Grid<Bool>, least: Int) -> List<Harm> {
  (measured, limits) = (measure(solid), whole_limits(least, least))
  lump = spots.find(:heavy, measured, limits)[0].cubes
  pocket = Set.of(Cutter(measured, limits, :top).pocket(lump, least))
  left = shape(solid.size, cube => solid.at(cube) and not pocket.has(cube))
  thin(measured.wall, left, :top, limits)
}

test "no notch that's one cube deep leaves a thin lip" (seed: u64, least: Minimum) {
  expect lips_of_first_pocket(with_narrow_notch(seed, 1), least).is_empty()
}

test "the steps around a round boss on a plate leave no thin lip" (seed: u64, least: Minimum) {
  boss = rounded(seed, :boss, 12)
  solid = shape(boss.size, cube => cube.z < 2 or boss.at(Point { ..cube, z: 0 }))
  expect lips_of_first_pocket(solid, least).is_empty()
}

// The thinnest rib or web in a pocket that takes all but these cubes from the top of a plate.
fn thinnest_inside(size: Point, least: Int, is_left: fn(Point) -> Bool) -> u32? {
  left = shape(size, cube => cube.z == 0 or is_left(cube))
  thin_inner_walls(left.map(_ => u32(1)), left, :top, whole_limits(least, least))
    .map(harm => harm.wall_squared)
    .min()
}

test "a square corner is no web" {
  expect thinnest_inside(Point(12, 12, 4), 5, cube => cube.x < 6 and cube.y < 6) is none
}

test "a web that's one cube high is a bump" {
  (x, y, height) = (each(0..=4), each(0, 3, 4), each(1, 2))
  expect thinnest_inside(Point(16, 16, 4), 5, cube => {
    max(cube.x, cube.y) < 8 or (cube.x >= 8 - x and cube.y >= 8 - y and cube.z <= height)
  }) == if x * x + y * y < 25 and height > 1 { u32(x * x + y * y) } else { none }
}

test "a web between two points is measured straight across, however short it is" {
  tips = each((6, 6), (6, 7), (5, 7))
  expect thinnest_inside(Point(13, 13, 3), 5, cube => {
    if cube.y < 5 { not (tips.0 <= cube.x <= 6) } else { cube.y < 8 or not (6 <= cube.x <= tips.1) }
  }) == 9
}

test "a web that tapers counts if it's below the minimum for two layers" {
  (lower, wall): (Int, u32?) = each((2, 8), (3, 18), (4, none))
  expect thinnest_inside(Point(16, 16, 3), 5, cube => {
    start = if cube.z == 1 { 8 - lower } else { 7 }
    max(cube.x, cube.y) < 8 or min(cube.x, cube.y) >= start
  }) == wall
}

test "a round pad is a rib where two of its rows are alike" {
  expect thinnest_inside(Point(10, 10, 3), 7, cube => {
    (2 * cube.x - 9).abs() + (2 * cube.y - 9).abs() <= 6
  }) is not none
}

// The sleeve is around the end of a fine hole, or along a cross hole at any angle.
test "a sleeve's rounded top is no rib or web" {
  set_time_limit(5m)
  (wall, slant): (Int, Int?) = (each(8..=40), each(none, 0, 1, 2, 3, 4, 5, 6, 7, 8))
  size = Point(2 * wall + 3, 2 * wall + 3, wall / 4)
  hole = if slant is some(eighths) {
    List.filled_by(size.x, x => Point(x, wall + 1 + ((x - wall - 1) * eighths).floor_div(8), 0))
  } else {
    [Point(wall + 1, wall + 1, 0)]
  }

  expect thinnest_inside(size, wall, cube => {
    raised = Point { ..cube, z: cube.z + wall + 1 - size.z }
    hole.any(air => air.squared_distance(raised).isqrt() <= wall)
  }) is none
}
