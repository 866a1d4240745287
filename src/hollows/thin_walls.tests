// No plan leaves a thin lip, rib or web.
import random
import ../calipers { expect_no_thin_lip, expect_no_thin_rib, expect_no_thin_web }
import ../grid { Bounds, Point }
import ../hollows { outcomes, plan_for }
import ../limits { LargeMinimum, Limits, Minimum, whole_limits }
import ../shapes { box, scattered_boxes, shape, undermined, with_narrow_notch, with_wide_notch }

type NotchDepth = Int where 2 <= it <= 4

test "a hollow doesn't come within a cube of a notch's corner, though a ball reaches in there" {
  solid = shape(Point(16, 11, 8), cube => cube.x < 7 or cube.y < 4 or cube.z < 5)
  found = plan_for(solid, Limits { min: 2, max: 4 }, :top, 2)
  expect found.solid.at(Point(5, 3, 6)) and found.solid.at(Point(6, 2, 6))
}

test "a hollow doesn't come near a small pit that's two cubes deep, or up to its edge" {
  (at, withdrawn, wall_cubes) = each((1, [3, 4][..], 5), (2, [3, 4, 5][..], 6))
  solid = shape(Point(16, 16, 12), cube => cube.x != at or cube.y != at or cube.z < 10)
  expect outcomes(plan_for(solid, Limits { min: 3, max: 6 }, :top, 3))
    == [(copy withdrawn, wall_cubes)]
}

test "only the hollow that's beside a step is withdrawn" {
  solid = shape(Point(25, 12, 12), cube => cube.x != 12 and (cube.x < 24 or cube.z < 10))
  found = outcomes(plan_for(solid, Limits { min: 4, max: 8 }, :top, 4))
  expect found.size == 2 and found.has(([], 4)) and found.has(([4], 5))
}

test "by calipers, no hollow leaves less than the minimum beside a notch" (
  seed: u64,
  least: Minimum,
) {
  set_time_limit(5m)
  for number in 0..8 {
    solid = with_wide_notch(seed +% u64(number), depth: least + 1)
    left = plan_for(solid, whole_limits(least, least + 2), :top, least).solid
    expect_no_thin_lip(solid, left, least)
  }
}

test "by calipers, no hollow leaves a thin lip beside a shallow step, slot or pit" (
  seed: u64,
  least: Minimum,
  depth: NotchDepth,
) {
  set_time_limit(5m)
  for number in 0..3 {
    solid = with_narrow_notch(seed +% u64(number), depth)
    left = plan_for(solid, whole_limits(least, least + 2), :top, least).solid
    expect_no_thin_lip(solid, left, least)
  }
}

test "by calipers, no rib in a pocket is below the minimum, whatever left it" (
  seed: u64,
  least: LargeMinimum,
) {
  set_time_limit(5m)
  for number in 0..4 {
    solid = undermined(seed +% u64(number), least)
    limits = whole_limits(least, solid.size.z - 1)
    keep = scattered_boxes(seed, solid.size).first_items(number % 2)
    expect_no_thin_rib(solid, plan_for(solid, limits, :top, least, keep).solid, least)
  }
}

test "by calipers, no diagonal web between sleeves or kept boxes is below the minimum" (
  seed: u64,
  least: Minimum,
) {
  set_time_limit(5m)
  var rng = random.new(seed)
  size = Point(8 * least, 8 * least, least + 5)
  for _ in 0..4 {
    var holes = List<Bounds>(), keep = List<Bounds>()
    for _ in 0..6 {
      low = Point(2 * least + rng.below(4 * least), 2 * least + rng.below(4 * least), 0)
      top = [size.z, rng.below(size.z)][rng.below(2)]
      if rng.below(2) == 0 {
        holes.push(box(low, low.plus(Point(rng.below(2), rng.below(2), top))))
      } else {
        keep.push(box(low, low.plus(Point(least, least, top))))
      }
    }

    solid = shape(size, cube => not holes.any(hole => hole.has(cube)))
    limits = whole_limits(least, least + 1)
    expect_no_thin_web(solid, plan_for(solid, limits, :top, least, keep).solid, least)
  }
}
