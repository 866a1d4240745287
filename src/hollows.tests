import random
import ./grid { Axis, face_steps }
import ./limits { LargeMinimum, Minimum, SmallMinimum, whole_limits }
import ./model
import ./shapes {
  Outline, Round, Turn, block, carved, roughened, rounded, scattered_boxes, shape, turned,
  undermined, with_narrow_notch, with_two_levels, with_wide_notch,
}

fn plan_for(
  solid: Grid<Bool>,
  limits: Limits,
  side: Side,
  wall_cubes: Int,
  keep: [Bounds] = [],
) -> Plan {
  plan(Survey(measure(solid), limits), side, wall_cubes, keep)
}

// For each lump, the walls that were withdrawn and the one that stands.
fn Plan.outcomes(self) -> List<(List<Int>, Int?)> {
  @hollows.map(
    hollow => (hollow.withdrawn.map(tried => tried.wall_cubes), hollow.standing?.wall_cubes)
  )
}

test "a block is hollowed to exactly the minimum, rim and all" {
  found = plan_for(block(12, 12, 12), Limits { min: 4, max: 6 }, :top, 4)
  expect found.outcomes() == [([], 4)]
  expect found.solid
    == shape(Point(12, 12, 12), cube => not (4 <= cube.x < 8 and 4 <= cube.y < 8 and cube.z >= 4))
}

test "a hollow that leaves a thin wall is withdrawn, and a smaller one is tried" {
  found = plan_for(block(9, 9, 9), Limits { min: 3, max: 5 }, :top, 1)
  expect found.outcomes() == [([1, 2], 3)]
  expect found.hollows[0].withdrawn.map(tried => tried.harm.wall_squared) == [1, 4]
}

test "if every hollow is withdrawn, the part is as it was" {
  found = plan_for(block(5, 5, 5), Limits { min: 3, max: 4 }, :top, 2)
  expect found.outcomes() == [([2], none)] and found.solid == block(5, 5, 5)
}

test "only the hollow that does harm is withdrawn, and an old thin web blocks nothing" {
  // Two blocks are joined by a thin sheet. The left one's rib would go on down into its pocket.
  solid = shape(Point(24, 13, 12), cube => {
    cube.z == 0 or cube.x == 6 or (cube.x < 13 and cube.z < 9) or (cube.x >= 17 and cube.z < 7)
  })

  found = plan_for(solid, Limits { min: 2, max: 3 }, :top, 2)
  expect found.outcomes() == [([2, 3, 4], none), ([], 2)]
}

test "a hollow doesn't come within a cube of a notch's corner, though a ball reaches in there" {
  solid = shape(Point(16, 11, 8), cube => cube.x < 7 or cube.y < 4 or cube.z < 5)
  found = plan_for(solid, Limits { min: 2, max: 4 }, :top, 2)
  expect found.solid.at(Point(5, 3, 6)) and found.solid.at(Point(6, 2, 6))
}

test "a hollow doesn't come near a small pit that's two cubes deep, or up to its edge" {
  (at, withdrawn, wall_cubes) = each((1, [3, 4][..], 5), (2, [3, 4, 5][..], 6))
  solid = shape(Point(16, 16, 12), cube => cube.x != at or cube.y != at or cube.z < 10)
  expect plan_for(solid, Limits { min: 3, max: 6 }, :top, 3).outcomes()
    == [(copy withdrawn, wall_cubes)]
}

// Counts the pieces whose cubes are joined face to face.
fn piece_count(take solid: Grid<Bool>) -> Int {
  var count = 0
  while solid.cells.find(true) is some(first) {
    count += 1
    var pending: List<Point> = [solid.point(first)]
    while pending.pop() is some(cube) {
      if not model.is_filled(solid, cube) { continue }
      solid.cells[solid.index(cube)] = false
      for step in face_steps { pending.push(cube.plus(step)) }
    }
  }

  count
}

const tight = Limits { min: 2, max: 3 }

test "by the slow model, no hollow leaves a new thin wall" (seed: u64, side: Side) {
  solid = carved(seed, 8, shortest: 7)
  before = model.walls(solid)
  for index, after in model.walls(plan_for(solid, tight, side, 1).solid) {
    expect after == 0 or after >= 4 or after >= before[index]
  }
}

test "by the slow model, no hollow leaves a thin wall in a block with bumps and ridges" (
  seed: u64,
  side: Side,
) {
  solid = roughened(seed, Point(6, 6, 6))
  for after in model.walls(plan_for(solid, tight, side, 1).solid) {
    expect after == 0 or after >= 4
  }
}

// This counts cubes, as calipers would, and uses none of the program's measurements. It looks in
// every layer but the top one, where a thin place may be a lip that's one cube high.
fn expect_calipers_pass(solid: Grid<Bool>, least: Int) {
  left = plan_for(solid, whole_limits(least, least + 2), :top, least).solid
  cubes = model.all_cubes(solid.size).filter(cube => cube.z < solid.size.z - 1)
  notch = cubes.filter(cube => not solid.at(cube))

  // A notch that takes just one row off a side is like a step on a curve.
  inside = Bounds { low: Point(1, 1, 0), high: solid.size.map(side => side - 2) }
  has_corners = notch.any(air => inside.has(air))
  for removed in cubes.filter(cube => solid.at(cube) and not left.at(cube)) {
    for air in notch.filter(cube => cube.z == removed.z) {
      (x, y) = (max((removed.x - air.x).abs() - 1, 0), max((removed.y - air.y).abs() - 1, 0))
      slack = if has_corners or min(x, y) == 0 { 0 } else { 1 }
      expect 4 * (x * x + y * y) >= (2 * least - slack).pow(2)
    }
  }
}

test "by calipers, no hollow leaves less than the minimum beside a notch" (
  seed: u64,
  least: Minimum,
) {
  set_time_limit(5m)
  for number in 0..8 {
    expect_calipers_pass(with_wide_notch(seed +% u64(number), depth: least + 1), least)
  }
}

type NotchDepth = Int where 2 <= it <= 4

test "by calipers, no hollow leaves a thin lip beside a shallow step, slot or pit" (
  seed: u64,
  least: Minimum,
  depth: NotchDepth,
) {
  set_time_limit(5m)
  for number in 0..3 {
    expect_calipers_pass(with_narrow_notch(seed +% u64(number), depth), least)
  }
}

test "a quarter turn changes no hollow beside a shallow step, slot or pit" (
  seed: u64,
  turns: (Turn, Turn),
) {
  (solid, limits) = (with_narrow_notch(seed, 2), Limits { min: 3, max: 5 })
  side = turned_side(turns.1, turned_side(turns.0, :top))
  expect plan_for(turned(turned(solid, turns.0), turns.1), limits, side, 3).solid
    == turned(turned(plan_for(solid, limits, :top, 3).solid, turns.0), turns.1)
}

test "only the hollow that's beside a step is withdrawn" {
  solid = shape(Point(25, 12, 12), cube => cube.x != 12 and (cube.x < 24 or cube.z < 10))
  found = plan_for(solid, Limits { min: 4, max: 8 }, :top, 4).outcomes()
  expect found.size == 2 and found.has(([], 4)) and found.has(([4], 5))
}

test "hollows open toward their side, and break nothing off" (seed: u64, side: Side, is_lax: Bool) {
  solid = carved(seed, 12, shortest: 7)
  expect_sound(
    solid,
    plan_for(solid, if is_lax { Limits { min: 1, max: 2 } } else { tight }, side, 1),
    side,
  )
}

// The claims say all of this too, but for two hollows sharing a cube. They don't share its helpers.
fn expect_sound(solid: Grid<Bool>, found: Plan, side: Side) {
  var expected = copy solid
  for proposal in found.hollows.filter_map(hollow => hollow.standing) {
    for cube in proposal.cubes {
      expect expected.at(cube)
      expected.cells[expected.index(cube)] = false
      var outer = cube
      while solid.has(outer) {
        expect not found.solid.at(outer)
        outer = side.advance(outer, -1)
      }
    }
  }

  expect found.solid == expected
  expect piece_count(found.solid) == piece_count(solid)
}

type RoundWall = Int where 6 <= it <= 9

test "hollows in round and drafted parts are sound, and leave no new thin wall" (
  seed: u64,
  kind: Round,
  wall: RoundWall,
  side: Side,
  least: SmallMinimum,
) {
  solid = rounded(seed, kind, wall)
  found = plan_for(solid, whole_limits(least, 3), side, least)
  expect_sound(solid, found, side)
  expect found.measured.wall.cells.all(after => after == 0 or Int(after) >= least * least)
}

// A plan that offered nothing would keep every other rule.
test "a drafted boss or cup is hollowed from its flat bottom" (seed: u64, is_cup: Bool) {
  solid = rounded(seed, if is_cup { :cup } else { :boss }, 8)
  found = plan_for(solid, Limits { min: 2, max: 4 }, :bottom, 2)
  expect found.hollows.size == 1 and found.hollows[0].standing is not none
}

table turned_side(turn: Turn, side: Side) -> Side {
  :about_x | :top    => :back
  :about_x | :back   => :bottom
  :about_x | :bottom => :front
  :about_x | :front  => :top
  :about_z | :right  => :front
  :about_z | :front  => :left
  :about_z | :left   => :back
  :about_z | :back   => :right
  _        | _       => side
}

test "a quarter turn of the part and the side turns the hollows" (
  seed: u64,
  side: Side,
  turn: Turn,
) {
  solid = carved(seed, 11, shortest: 7)
  expect plan_for(turned(solid, turn), tight, turned_side(turn, side), 1).solid
    == turned(plan_for(solid, tight, side, 1).solid, turn)
}

fn box(low: Point, high: Point) -> Bounds { Bounds { low, high } }

test "a kept island stands on a pillar, and doesn't fall out" {
  island = box(Point(5, 5, 6), Point(6, 6, 7))
  found = plan_for(block(12, 12, 12), Limits { min: 2, max: 6 }, :top, 2, [island])
  (pocket, pillar) = (box(Point(2, 2, 2), Point(9, 9, 11)), box(Point(5, 5, 0), Point(6, 6, 7)))
  expect found.solid == shape(Point(12, 12, 12), cube => pillar.has(cube) or not pocket.has(cube))
}

test "a kept pin that's too thin withdraws each pocket that would leave it standing" {
  pin = box(Point(4, 4, 0), Point(4, 4, 8))
  found = plan_for(block(9, 9, 9), tight, :top, 2, [pin])
  expect found.outcomes() == [([2, 3], none)] and not found.hollows[0].is_kept_solid
}

test "the kept boxes are blamed for a solid lump only if it had a first pocket" {
  lid = box(Point(0, 0, 6), Point(6, 6, 6))
  (wall_cubes, is_kept_solid) = each((2, true), (4, false))
  expect plan_for(block(7, 7, 7), tight, :top, wall_cubes, [lid]).hollows
    == [Hollow { standing: none, is_kept_solid }]
}

test "no kept cube is removed, and the other rules still hold" (
  seed: u64,
  side: Side,
  least: SmallMinimum,
) {
  solid = carved(seed, 12, shortest: 9)
  keep = scattered_boxes(seed, solid.size)
  found = plan_for(solid, whole_limits(least, 3), side, 1, keep)
  expect_sound(solid, found, side)
  before = measure(solid).wall
  for cube in model.all_cubes(solid.size) {
    if model.is_kept(keep, cube) { expect found.solid.at(cube) == solid.at(cube) }

    after = found.measured.wall.at(cube)
    expect after == 0 or Int(after) >= least * least or after >= before.at(cube)
  }
}

test "a low kept rib is held to the minimum, as a lip is, until it's only a bump" {
  (width, height, withdrawn, wall_cubes): (Int, Int, List<Int>, Int) =
    each((5, 2, [6], 7), (5, 3, [6, 7], 8), (5, 1, [], 6), (6, 2, [], 6))
  rib = box(Point(10, 0, 0), Point(9 + width, 19, 5 + height))
  found = plan_for(block(25, 20, 14), Limits { min: 6, max: 12 }, :top, 6, [rib])
  expect found.outcomes() == [(withdrawn, wall_cubes)]
  expect found.hollows[0].withdrawn.all(
    tried => tried.harm.wall_squared == 25 and rib.has(tried.harm.cube)
  )
}

test "a kept rib on a pocket's side is held to the minimum, until it's only a bump" {
  (length, withdrawn, wall_cubes): (Int, List<Int>, Int) = each((2, [6], 7), (1, [], 6))
  rib = box(Point(10, 0, 0), Point(14, 5 + length, 13))
  expect plan_for(block(25, 20, 14), Limits { min: 6, max: 12 }, :top, 6, [rib]).outcomes()
    == [(withdrawn, wall_cubes)]
}

// This uses none of the program's measurements. The pad stands on the floor of a block's pocket,
// against its side or clear of it.
test "by calipers, no kept pad is below the minimum unless it's a bump" {
  least = each(3, 4, 6)
  size = Point(3 * least + 2, 3 * least + 2, least + 4)
  low = Point(least + 1, least + each(0, 1), least)
  pad = box(low, low.plus(Point(least - each(1, 2, 3), each(0, 1, least), each(0..3))))
  limits = whole_limits(least, least)
  left = plan_for(shape(size, _ => true), limits, :top, least, [pad]).solid
  flanked = model.all_cubes(size).filter(cube => {
    cube.x == low.x
      and left.at(cube)
      and [low.x - 1, pad.high.x + 1].all(x => not left.at(Point { ..cube, x }))
  })

  if flanked.is_empty() { return }
  face = Bounds.around(flanked)
  expect pad.high.x - low.x + 1 >= least or face.low.y == face.high.y or face.low.z == face.high.z
}

// Tries every two faces of 2 x 2 removed cubes that have only plastic between them. This uses none
// of the program's measurements.
fn expect_no_thin_rib(solid: Grid<Bool>, left: Grid<Bool>, least: Int) {
  removed = Set.of(model.all_cubes(solid.size).filter(cube => solid.at(cube) and not left.at(cube)))
  for corner in removed {
    for across in [Axis.x, :y] {
      face = model.all_cubes(across.moved(Point(2, 2, 2), 1)).map(step => corner.plus(step))
      if not face.all(cube => removed.has(cube)) { continue }
      var beyond = across.of(corner) + 1
      while face.all(cube => model.is_filled(left, across.moved(cube, beyond))) { beyond += 1 }
      width = beyond - across.of(corner) - 1
      if width > 0 and face.all(cube => removed.has(across.moved(cube, beyond))) {
        expect width >= least
      }
    }
  }
}

test "by calipers, no rib in a pocket is below the minimum, whatever left it" (
  seed: u64,
  least: LargeMinimum,
) {
  set_time_limit(5m)
  for number in 0..4 {
    solid = undermined(seed +% u64(number), least)
    limits = whole_limits(least, solid.size.z - 1)
    keep = scattered_boxes(seed, solid.size).first_items(number % 2)
    expect_no_thin_rib(solid, plan_for(solid, limits, :top, least, keep).solid, least)
  }
}

fn cubes_in(bounds: Bounds) -> List<Point> {
  size = bounds.high.combine(bounds.low, (high, low) => high - low + 1)
  model.all_cubes(size).map(step => bounds.low.plus(step))
}

// Tries every two removed cubes on a diagonal that have only plastic between them. If they're
// nearer than the minimum, air has to join them in the layer above. This uses none of the program's
// measurements.
fn expect_no_thin_web(solid: Grid<Bool>, left: Grid<Bool>, least: Int) {
  beside_plastic = model.all_cubes(solid.size).filter(cube => {
    solid.at(cube)
      and not left.at(cube)
      and face_steps.any(step => step.z == 0 and model.is_filled(left, cube.plus(step)))
  })

  for _, layer in beside_plastic.group_by(cube => cube.z) {
    for first in layer {
      for second in layer.filter(cube => cube.x > first.x and cube.y != first.y) {
        (x, y) = (second.x - first.x - 1, (second.y - first.y).abs() - 1)
        if x * x + y * y >= least * least { continue }
        between = cubes_in(Bounds.around([first, second]))
        if between.count(cube => not left.at(cube)) > 2 { continue }
        above = between.map(cube => cube.plus(Point(0, 0, 1)))
        expect model.pieces(above.filter(cube => not model.is_filled(left, cube)), 1).any(air => {
          [first, second].all(end => air.has(end.plus(Point(0, 0, 1))))
        })
      }
    }
  }
}

test "by calipers, no diagonal web between sleeves or kept boxes is below the minimum" (
  seed: u64,
  least: Minimum,
) {
  set_time_limit(5m)
  var rng = random.new(seed)
  size = Point(8 * least, 8 * least, least + 5)
  for _ in 0..4 {
    var holes = List<Bounds>(), keep = List<Bounds>()
    for _ in 0..6 {
      low = Point(2 * least + rng.below(4 * least), 2 * least + rng.below(4 * least), 0)
      top = [size.z, rng.below(size.z)][rng.below(2)]
      if rng.below(2) == 0 {
        holes.push(box(low, low.plus(Point(rng.below(2), rng.below(2), top))))
      } else {
        keep.push(box(low, low.plus(Point(least, least, top))))
      }
    }

    solid = shape(size, cube => not holes.any(hole => hole.has(cube)))
    limits = whole_limits(least, least + 1)
    expect_no_thin_web(solid, plan_for(solid, limits, :top, least, keep).solid, least)
  }
}

test "two kept boxes withdraw a pocket just if the web at their corners is thin" {
  (x, y, height) = (each(0..=4), each(0, 3, 4), each(2, 4))
  first = box(Point(0, 0, 0), Point(11, 11, 20))
  second = box(Point(12 - x, 12 - y, 0), Point(23, 23, 4 + height))
  found = plan_for(block(24, 24, 10), Limits { min: 5, max: 9 }, :top, 5, [first, second])
  expect found.hollows[0].withdrawn.is_empty() == (x * x + y * y >= 25)
}

type Rise = Int where 1 <= it <= 6

// A plan that offered nothing would keep every other rule.
test "a block is hollowed whatever step, recess or boss its top has" (
  seed: u64,
  outline: Outline,
  height: Rise,
  is_sunk: Bool,
  least: Minimum,
) {
  set_time_limit(5m)
  solid = with_two_levels(seed, outline, if is_sunk { -height } else { height }, least)
  found = plan_for(solid, whole_limits(least, 2 * least + 1), :top, least)
  expect_sound(solid, found, :top)
  expect_no_thin_rib(solid, found.solid, least)
  expect_no_thin_web(solid, found.solid, least)
  offered = found.hollows[0].standing?.wall_cubes else panic("no hollow")
  match outline {
    :straight => expect offered == least
    :square | :round => expect offered <= least + 1  // A high step's wall is short on a diagonal.
    :slanted => {}  // The floor in a pocket's sharp corner can read thin, as in a V-groove.
  }

  // Nothing is left that's thicker than two walls that run together.
  expect found.measured.wall.cells.all(wall => Int(wall) <= (2 * offered + 1).pow(2))
}

fn expect_turn_changes_no_hollow_on_slope(seed: u64, outline: Outline, tilt: Int) {
  (flat, limits) = (with_two_levels(seed, outline, 2 + tilt, 2), Limits { min: 3, max: 6 })
  solid = shape(flat.size.plus(Point(0, 0, 12)), cube => {
    lift = (4 * cube.x + tilt * cube.y) / 16
    model.is_filled(flat, Point { ..cube, z: max(cube.z - lift, 0) })
  })

  expect plan_for(turned(solid, :about_z), limits, :top, 3).solid
    == turned(plan_for(solid, limits, :top, 3).solid, :about_z)
}

type Tilt = Int where 0 <= it <= 3

test "a quarter turn changes no hollow where the steps are on a slope" (
  seed: u64,
  outline: Outline,
  tilt: Tilt,
) {
  set_time_limit(5m)
  expect_turn_changes_no_hollow_on_slope(seed, outline, tilt)
}

test "a quarter turn changes no hollow where a fin is on one side of a diagonal web's end" {
  set_time_limit(5m)
  tilt = each(0..4)
  expect_turn_changes_no_hollow_on_slope(u64(1 + tilt), :slanted, tilt)
}

test "a rib beside a step is left whole, or else rules out the hollow" {
  (width, height) = (each(1, 3, 4, 7), each(2, 3))
  rib = box(Point(20, 0, 10), Point(19 + width, 13, 9 + height))
  solid =
    shape(Point(36, 14, 13), cube => cube.z < (if cube.x < 10 { 12 } else { 10 }) or rib.has(cube))
  found = plan_for(solid, Limits { min: 4, max: 9 }, :top, 4)
  expect cubes_in(rib).all(cube => found.solid.at(cube))
  expect (found.hollows[0].standing is not none) == (width >= 4)
}

fn turned_box(kept: Bounds, size: Point, turn: Turn) -> Bounds {
  Bounds.around([kept.low, kept.high].map(cube => match turn {
    :about_x => Point(cube.x, size.z - 1 - cube.z, cube.y)
    :about_z => Point(size.y - 1 - cube.y, cube.x, cube.z)
  }))
}

test "a quarter turn of the part, the side and the kept boxes turns the hollows" (
  seed: u64,
  side: Side,
  turn: Turn,
) {
  solid = carved(seed, 12, shortest: 9)
  keep = scattered_boxes(seed, solid.size)
  turned_keep = keep.map(kept => turned_box(kept, solid.size, turn))
  expect plan_for(turned(solid, turn), tight, turned_side(turn, side), 1, turned_keep).solid
    == turned(plan_for(solid, tight, side, 1, keep).solid, turn)
}
