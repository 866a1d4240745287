import ./limits { whole_limits }
import ./shapes { shape }

// The thinnest rib or web in a pocket that takes all but these cubes from the top of a plate.
fn thinnest_rib_or_web(size: Point, least: Int, is_left: fn(Point) -> Bool) -> u32? {
  left = shape(size, cube => cube.z == 0 or is_left(cube))
  original = left.map(_ => u32(1))
  Hollowed { original, left, side: :top, limits: whole_limits(least, least) }.thin_ribs_and_webs()
    .map(harm => harm.wall_squared)
    .min()
}

test "a square corner is no web" {
  expect thinnest_rib_or_web(Point(12, 12, 4), 5, cube => cube.x < 6 and cube.y < 6) is none
}

test "a web that's one cube high is a bump" {
  (x, y, height) = (each(0..=4), each(0, 3, 4), each(1, 2))
  expect thinnest_rib_or_web(Point(16, 16, 4), 5, cube => {
    max(cube.x, cube.y) < 8 or (cube.x >= 8 - x and cube.y >= 8 - y and cube.z <= height)
  }) == if x * x + y * y < 25 and height > 1 { u32(x * x + y * y) } else { none }
}

test "a web between two points is measured straight across, however short it is" {
  tips = each((6, 6), (6, 7), (5, 7))
  expect thinnest_rib_or_web(Point(13, 13, 3), 5, cube => {
    if cube.y < 5 { not (tips.0 <= cube.x <= 6) } else { cube.y < 8 or not (6 <= cube.x <= tips.1) }
  }) == 9
}

test "a web that tapers counts if it's below the minimum for two layers" {
  (lower, wall): (Int, u32?) = each((2, 8), (3, 18), (4, none))
  expect thinnest_rib_or_web(Point(16, 16, 3), 5, cube => {
    start = if cube.z == 1 { 8 - lower } else { 7 }
    max(cube.x, cube.y) < 8 or min(cube.x, cube.y) >= start
  }) == wall
}

test "a round pad is a rib where two of its rows are alike" {
  expect thinnest_rib_or_web(Point(10, 10, 3), 7, cube => {
    (2 * cube.x - 9).abs() + (2 * cube.y - 9).abs() <= 6
  }) is not none
}

// The sleeve is around the end of a fine hole, or along a cross hole at any angle.
test "a sleeve's rounded top is no rib or web" {
  set_time_limit(5m)
  (wall, slant): (Int, Int?) = (each(8..=40), each(none, 0, 1, 2, 3, 4, 5, 6, 7, 8))
  size = Point(2 * wall + 3, 2 * wall + 3, wall / 4)
  hole = if slant is some(eighths) {
    List.filled_by(size.x, x => Point(x, wall + 1 + ((x - wall - 1) * eighths).floor_div(8), 0))
  } else {
    [Point(wall + 1, wall + 1, 0)]
  }

  expect thinnest_rib_or_web(size, wall, cube => {
    raised = Point { ..cube, z: cube.z + wall + 1 - size.z }
    hole.any(air => air.squared_distance(raised).isqrt() <= wall)
  }) is none
}
