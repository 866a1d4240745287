// How a plan is made, and the rules that every plan keeps. More tests are in hollows/, by subject.
import ./grid { face_steps }
import ./limits { SmallMinimum, whole_limits }
import ./model
import ./shapes { Round, block, carved, roughened, rounded, shape }

pub const tight = Limits { min: 2, max: 3 }

type RoundWall = Int where 6 <= it <= 9

pub fn plan_for(
  solid: Grid<Bool>,
  limits: Limits,
  side: Side,
  wall_cubes: Int,
  keep: [Bounds] = [],
) -> Plan {
  plan(Survey(measure(solid), limits), side, wall_cubes, keep)
}

// For each lump, the walls that were withdrawn and the one that stands.
pub fn outcomes(found: Plan) -> List<(List<Int>, Int?)> {
  found.hollows.map(
    hollow => (hollow.withdrawn.map(tried => tried.wall_cubes), hollow.standing?.wall_cubes)
  )
}

// Counts the pieces whose cubes are joined face to face.
fn piece_count(take solid: Grid<Bool>) -> Int {
  var count = 0
  while solid.cells.find(true) is some(first) {
    count += 1
    var pending: List<Point> = [solid.point(first)]
    while pending.pop() is some(cube) {
      if not model.is_filled(solid, cube) { continue }
      solid.cells[solid.index(cube)] = false
      for step in face_steps { pending.push(cube.plus(step)) }
    }
  }

  count
}

// The claims say all of this too, but for two hollows sharing a cube. They don't share its helpers.
pub fn expect_sound(solid: Grid<Bool>, found: Plan, side: Side) {
  var expected = copy solid
  for proposal in found.hollows.filter_map(hollow => hollow.standing) {
    for cube in proposal.cubes {
      expect expected.at(cube)
      expected.cells[expected.index(cube)] = false
      var outer = cube
      while solid.has(outer) {
        expect not found.solid.at(outer)
        outer = side.advance(outer, -1)
      }
    }
  }

  expect found.solid == expected
  expect piece_count(found.solid) == piece_count(solid)
}

test "a block is hollowed to exactly the minimum, rim and all" {
  found = plan_for(block(12, 12, 12), Limits { min: 4, max: 6 }, :top, 4)
  expect outcomes(found) == [([], 4)]
  expect found.solid
    == shape(Point(12, 12, 12), cube => not (4 <= cube.x < 8 and 4 <= cube.y < 8 and cube.z >= 4))
}

// A plan that offered nothing would keep every other rule.
test "a drafted boss or cup is hollowed from its flat bottom" (seed: u64, is_cup: Bool) {
  solid = rounded(seed, if is_cup { :cup } else { :boss }, 8)
  found = plan_for(solid, Limits { min: 2, max: 4 }, :bottom, 2)
  expect found.hollows.size == 1 and found.hollows[0].standing is not none
}

test "a hollow that leaves a thin wall is withdrawn, and a smaller one is tried" {
  found = plan_for(block(9, 9, 9), Limits { min: 3, max: 5 }, :top, 1)
  expect outcomes(found) == [([1, 2], 3)]
  expect found.hollows[0].withdrawn.map(tried => tried.harm.wall_squared) == [1, 4]
}

test "if every hollow is withdrawn, the part is as it was" {
  found = plan_for(block(5, 5, 5), Limits { min: 3, max: 4 }, :top, 2)
  expect outcomes(found) == [([2], none)] and found.solid == block(5, 5, 5)
}

test "only the hollow that does harm is withdrawn, and an old thin web blocks nothing" {
  // Two blocks are joined by a thin sheet. The left one's rib would go on down into its pocket.
  solid = shape(Point(24, 13, 12), cube => {
    cube.z == 0 or cube.x == 6 or (cube.x < 13 and cube.z < 9) or (cube.x >= 17 and cube.z < 7)
  })

  found = plan_for(solid, Limits { min: 2, max: 3 }, :top, 2)
  expect outcomes(found) == [([2, 3, 4], none), ([], 2)]
}

test "hollows open toward their side, and break nothing off" (seed: u64, side: Side, is_lax: Bool) {
  solid = carved(seed, 12, shortest: 7)
  expect_sound(
    solid,
    plan_for(solid, if is_lax { Limits { min: 1, max: 2 } } else { tight }, side, 1),
    side,
  )
}

test "hollows in round and drafted parts are sound, and leave no new thin wall" (
  seed: u64,
  kind: Round,
  wall: RoundWall,
  side: Side,
  least: SmallMinimum,
) {
  solid = rounded(seed, kind, wall)
  found = plan_for(solid, whole_limits(least, 3), side, least)
  expect_sound(solid, found, side)
  expect found.measured.wall.cells.all(after => after == 0 or Int(after) >= least * least)
}

test "by the slow model, no hollow leaves a new thin wall" (seed: u64, side: Side) {
  solid = carved(seed, 8, shortest: 7)
  before = model.walls(solid)
  for index, after in model.walls(plan_for(solid, tight, side, 1).solid) {
    expect after == 0 or after >= 4 or after >= before[index]
  }
}

test "by the slow model, no hollow leaves a thin wall in a block with bumps and ridges" (
  seed: u64,
  side: Side,
) {
  solid = roughened(seed, Point(6, 6, 6))
  for after in model.walls(plan_for(solid, tight, side, 1).solid) {
    expect after == 0 or after >= 4
  }
}
