// Plans for a part that has a step in the chosen side.
import ../calipers { expect_no_thin_rib, expect_no_thin_web }
import ../grid { Point }
import ../hollows { expect_sound, plan_for }
import ../limits { Limits, Minimum, whole_limits }
import ../model
import ../shapes { Outline, box, shape, with_two_levels }

type Rise = Int where 1 <= it <= 6

// A plan that offered nothing would keep every other rule.
test "a block is hollowed whatever step, recess or boss its top has" (
  seed: u64,
  outline: Outline,
  height: Rise,
  is_sunk: Bool,
  least: Minimum,
) {
  set_time_limit(5m)
  solid = with_two_levels(seed, outline, if is_sunk { -height } else { height }, least)
  found = plan_for(solid, whole_limits(least, 2 * least + 1), :top, least)
  expect_sound(solid, found, :top)
  expect_no_thin_rib(solid, found.solid, least)
  expect_no_thin_web(solid, found.solid, least)
  offered = found.hollows[0].standing?.wall_cubes else panic("no hollow")
  match outline {
    :straight => expect offered == least
    :square | :round => expect offered <= least + 1  // A high step's wall is short on a diagonal.
    :slanted => {}  // The floor in a pocket's sharp corner can read thin, as in a V-groove.
  }

  // Nothing is left that's thicker than two walls that run together.
  expect found.measured.wall.cells.all(wall => Int(wall) <= (2 * offered + 1).pow(2))
}

test "a rib beside a step is left whole, or else rules out the hollow" {
  (width, height) = (each(1, 3, 4, 7), each(2, 3))
  rib = box(Point(20, 0, 10), Point(19 + width, 13, 9 + height))
  solid =
    shape(Point(36, 14, 13), cube => cube.z < (if cube.x < 10 { 12 } else { 10 }) or rib.has(cube))
  found = plan_for(solid, Limits { min: 4, max: 9 }, :top, 4)
  expect model.cubes_in(rib).all(cube => found.solid.at(cube))
  expect (found.hollows[0].standing is not none) == (width >= 4)
}
