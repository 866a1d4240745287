// Plans that have boxes to keep.
import ../grid { Bounds, Point }
import ../hollows { Hollow, expect_sound, outcomes, plan_for, tight }
import ../limits { Limits, SmallMinimum, whole_limits }
import ../model
import ../shapes { block, box, carved, scattered_boxes, shape }
import ../sides { Side }
import ../thickness { measure }

test "no kept cube is removed, and the other rules still hold" (
  seed: u64,
  side: Side,
  least: SmallMinimum,
) {
  solid = carved(seed, 12, shortest: 9)
  keep = scattered_boxes(seed, solid.size)
  found = plan_for(solid, whole_limits(least, 3), side, 1, keep)
  expect_sound(solid, found, side)
  before = measure(solid).wall
  for cube in model.all_cubes(solid.size) {
    if model.is_kept(keep, cube) { expect found.solid.at(cube) == solid.at(cube) }

    after = found.measured.wall.at(cube)
    expect after == 0 or Int(after) >= least * least or after >= before.at(cube)
  }
}

test "a kept island stands on a pillar, and doesn't fall out" {
  island = box(Point(5, 5, 6), Point(6, 6, 7))
  found = plan_for(block(12, 12, 12), Limits { min: 2, max: 6 }, :top, 2, [island])
  (pocket, pillar) = (box(Point(2, 2, 2), Point(9, 9, 11)), box(Point(5, 5, 0), Point(6, 6, 7)))
  expect found.solid == shape(Point(12, 12, 12), cube => pillar.has(cube) or not pocket.has(cube))
}

test "the kept boxes are blamed for a solid lump only if it had a first pocket" {
  lid = box(Point(0, 0, 6), Point(6, 6, 6))
  (wall_cubes, is_kept_solid) = each((2, true), (4, false))
  expect plan_for(block(7, 7, 7), tight, :top, wall_cubes, [lid]).hollows
    == [Hollow { standing: none, is_kept_solid }]
}

test "a kept pin that's too thin withdraws each pocket that would leave it standing" {
  pin = box(Point(4, 4, 0), Point(4, 4, 8))
  found = plan_for(block(9, 9, 9), tight, :top, 2, [pin])
  expect outcomes(found) == [([2, 3], none)] and not found.hollows[0].is_kept_solid
}

test "a low kept rib is held to the minimum, as a lip is, until it's only a bump" {
  (width, height, withdrawn, wall_cubes): (Int, Int, List<Int>, Int) =
    each((5, 2, [6], 7), (5, 3, [6, 7], 8), (5, 1, [], 6), (6, 2, [], 6))
  rib = box(Point(10, 0, 0), Point(9 + width, 19, 5 + height))
  found = plan_for(block(25, 20, 14), Limits { min: 6, max: 12 }, :top, 6, [rib])
  expect outcomes(found) == [(withdrawn, wall_cubes)]
  expect found.hollows[0].withdrawn.all(
    tried => tried.harm.wall_squared == 25 and rib.has(tried.harm.cube)
  )
}

test "a kept rib on a pocket's side is held to the minimum, until it's only a bump" {
  (length, withdrawn, wall_cubes): (Int, List<Int>, Int) = each((2, [6], 7), (1, [], 6))
  rib = box(Point(10, 0, 0), Point(14, 5 + length, 13))
  expect outcomes(plan_for(block(25, 20, 14), Limits { min: 6, max: 12 }, :top, 6, [rib]))
    == [(withdrawn, wall_cubes)]
}

// This uses none of the program's measurements. The pad stands on the floor of a block's pocket,
// against its side or clear of it.
test "by calipers, no kept pad is below the minimum unless it's a bump" {
  least = each(3, 4, 6)
  size = Point(3 * least + 2, 3 * least + 2, least + 4)
  low = Point(least + 1, least + each(0, 1), least)
  pad = box(low, low.plus(Point(least - each(1, 2, 3), each(0, 1, least), each(0..3))))
  limits = whole_limits(least, least)
  left = plan_for(shape(size, _ => true), limits, :top, least, [pad]).solid
  flanked = model.all_cubes(size).filter(cube => {
    cube.x == low.x
      and left.at(cube)
      and [low.x - 1, pad.high.x + 1].all(x => not left.at(Point { ..cube, x }))
  })

  if flanked.is_empty() { return }
  face = Bounds.around(flanked)
  expect pad.high.x - low.x + 1 >= least or face.low.y == face.high.y or face.low.z == face.high.z
}

test "two kept boxes withdraw a pocket just if the web at their corners is thin" {
  (x, y, height) = (each(0..=4), each(0, 3, 4), each(2, 4))
  first = box(Point(0, 0, 0), Point(11, 11, 20))
  second = box(Point(12 - x, 12 - y, 0), Point(23, 23, 4 + height))
  found = plan_for(block(24, 24, 10), Limits { min: 5, max: 9 }, :top, 5, [first, second])
  expect found.hollows[0].withdrawn.is_empty() == (x * x + y * y >= 25)
}
