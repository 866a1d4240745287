import ../limits { Minimum, whole_limits }
import ../pockets { Cutter }
import ../shapes { rounded, shape, with_narrow_notch }
import ../spots
import ../thickness { measure }

// The thinnest lip that's left when the cubes with 4 <= x < 8, 4 <= y < 8 and z >= 4 are removed.
fn thinnest_lip(is_filled: fn(Point) -> Bool) -> u32? {
  solid = shape(Point(12, 12, 10), is_filled)
  left = shape(solid.size, cube => {
    solid.at(cube) and not (4 <= cube.x < 8 and 4 <= cube.y < 8 and cube.z >= 4)
  })

  original = solid.map(is_plastic => u32(Int(is_plastic)))
  Hollowed { original, left, side: :top, limits: Limits { min: 3, max: 9 } }.thin_lips()
    .map(harm => harm.wall_squared)
    .min()
}

fn lips_of_first_pocket(solid: Grid<Bool>, least: Int) -> List<Harm> {
  (measured, limits) = (measure(solid), whole_limits(least, least))
  lump = spots.find(:heavy, measured, limits)[0].cubes
  pocket = Set.of(Cutter(measured, limits, :top).pocket(lump, least))
  left = shape(solid.size, cube => solid.at(cube) and not pocket.has(cube))
  Hollowed { original: measured.wall, left, side: :top, limits }.thin_lips()
}

test "a lip is measured from the pocket to a pit, along a row or from corner to corner" {
  (x, y, wall): (Int, Int, u32?) =
    each((0, 5, none), (1, 5, 4), (1, 3, 4), (1, 2, 5), (1, 1, 8), (2, 2, 2), (3, 3, 0))
  expect thinnest_lip(cube => cube.x != x or cube.y != y or cube.z < 8) == wall
  expect thinnest_lip(cube => cube.x != x or cube.y != y or cube.z < 9) is none
}

test "a slot counts where it's undercut, and where it goes right through" {
  expect thinnest_lip(
    cube => not (cube.x == 0 and cube.z >= 7) and not (cube.x == 1 and cube.z == 7)
  ) == 4
  expect thinnest_lip(cube => cube.x != 1 or cube.y > 5) == 4
}

test "a lip is a bump only if it's one cube high all across" {
  expect thinnest_lip(cube => cube.z < if cube.x < 2 { 8 } else if cube.x < 5 { 9 } else { 10 })
    is none
  expect thinnest_lip(cube => cube.z < if cube.x < 2 { 8 } else if cube.x == 3 { 9 } else { 10 })
    == 4
}

test "no notch that's one cube deep leaves a thin lip" (seed: u64, least: Minimum) {
  expect lips_of_first_pocket(with_narrow_notch(seed, 1), least).is_empty()
}

test "the steps around a round boss on a plate leave no thin lip" (seed: u64, least: Minimum) {
  boss = rounded(seed, :boss, 12)
  solid = shape(boss.size, cube => cube.z < 2 or boss.at(Point { ..cube, z: 0 }))
  expect lips_of_first_pocket(solid, least).is_empty()
}
