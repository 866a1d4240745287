import random
import ./grid { Bounds, Point }
import ./model
import ./shapes {
  Round, Turn, assorted, block, carved, cornered, grooved, joined, ribbed, roughened, rounded,
  shape, tilted, turned,
}

type RoundWall = Int where 6 <= it <= 11
type PlateWall = Int where 2 <= it <= 10
type CornerWall = Int where 2 <= it <= 6
type RibWidth = Int where 1 <= it <= 12
type RibHeight = Int where 2 <= it <= 7
type NeckWidth = Int where 1 <= it <= 7
type BlockSide = Int where 8 <= it <= 14
type ShaftSide = Int where 10 <= it <= 18
type GrooveLength = Int where 1 <= it <= 4

fn thinnest(solid: Grid<Bool>) -> Int {
  Int(measure(solid).wall.cells.filter(wall => wall > 0).min() else panic("a part has a cube"))
}

// The walls as they'd be if nothing were known of grooves or of low ribs.
fn walls_without_grooves_or_ribs(solid: Grid<Bool>, measured: Measurement) -> Grid<u32> {
  proud = bumps.find(solid)
  shaved = without(solid, proud)
  field = distance.to_outside(shaved)
  wall = fill_corners(fill_corners(measured.ball, measured.depth), depths(shaved, field))
  hidden = necks.find(field).filter(neck => necks.hides(wall, neck.cubes, neck.width_squared))
  fill_bumps(uncover(wall, measured.ball, hidden), proud, shaved)
}

// Expects each cube of a feature, between `low` and `high`, to be judged by its own ball.
fn expect_found(solid: Grid<Bool>, low: Point, high: Point) {
  measured = measure(solid)
  for index, ball in measured.ball.cells {
    cube = solid.point(index)
    if Bounds { low, high }.has(cube) { expect measured.wall.cells[index] == ball }
  }
}

fn expect_turn_changes_nothing(solid: Grid<Bool>, turn: Turn) {
  (before, after) = (measure(solid), measure(turned(solid, turn)))
  expect after.depth == turned(before.depth, turn)
  expect after.ball == turned(before.ball, turn)
  expect after.wall == turned(before.wall, turn)
}

test is_a_cube_deeper {
  9, 1  => true
  8, 1  => false
  1, 9  => false
  12, 2 => true
  11, 2 => false
}

// Against the slow model, and turned

test "the walls are the model's" (seed: u64, is_rough: Bool) {
  solid = if is_rough { assorted(seed) } else { carved(seed, 7) }
  expect measure(solid).wall.cells.map(wall => Int(wall)) == model.walls(solid)
}

test "the walls at a neck are the model's, and a quarter turn changes none" (
  seed: u64,
  turn: Turn,
) {
  solid = joined(seed, 4, 1 + Int(seed % 3))
  expect measure(solid).wall.cells.map(wall => Int(wall)) == model.walls(solid)
  expect_turn_changes_nothing(solid, turn)
}

test "the walls of a plate with ribs are the model's, and a quarter turn changes none" (
  seed: u64,
  turn: Turn,
) {
  solid = ribbed(seed)
  expect measure(solid).wall.cells.map(wall => Int(wall)) == model.walls(solid)
  expect_turn_changes_nothing(solid, turn)
}

test "the walls of a round neck that a groove would hide are the model's" {
  solid = shape(Point(9, 9, 17), cube => {
    cube.z != 8 or (cube.x - 4).pow(2) + (cube.y - 4).pow(2) <= 5
  })

  measured = measure(solid)
  expect measured.wall != walls_without_grooves_or_ribs(solid, measured)
  expect measured.wall.cells.map(wall => Int(wall)) == model.walls(solid)
}

test "a quarter turn changes no measurement" (seed: u64, turn: Turn, is_rough: Bool) {
  solid = if is_rough { assorted(seed) } else { carved(seed, 10) }
  expect_turn_changes_nothing(solid, turn)
}

test "a quarter turn changes nothing under a groove" (seed: u64, turn: Turn, length: GrooveLength) {
  expect_turn_changes_nothing(grooved(seed, 14, 12, length), turn)
}

test "a quarter turn changes nothing in a round part or an inside corner" (
  seed: u64,
  turn: Turn,
  kind: Round?,
) {
  solid = if kind is some(round) { rounded(seed, round, 6) } else { cornered(seed, 4) }
  expect_turn_changes_nothing(solid, turn)
}

// Edges and curves

test "a plate is as thick at its edges and corners as in its middle" {
  thickness = each(1..=8)
  expect measure(block(9, 10, thickness)).wall.cells.all(wall => Int(wall) == thickness * thickness)
}

test "the steps on a sphere aren't thin walls" {
  sphere = shape(Point(15, 15, 15), cube => cube.squared_distance(Point(7, 7, 7)) <= 56)
  expect measure(sphere).wall.cells.all(wall => wall == 0 or wall >= 13 * 13)
}

// A ball in the smooth shape loses up to 1.74 to the cubes' corners, and 0.87 by moving its center
// to a half cube.
test "a round part is nowhere 3 cubes thinner than its smooth shape" (
  seed: u64,
  kind: Round,
  wall: RoundWall,
) {
  expect thinnest(rounded(seed, kind, wall)) > (wall - 3) * (wall - 3)
}

test "no groove or low rib is found to thin a smooth ball, rod, boss, cup or pipe" (
  seed: u64,
  kind: Round?,
) {
  solid = if kind is some(round) { rounded(seed, round, 6) } else { tilted(seed) }
  measured = measure(solid)
  expect measured.wall == walls_without_grooves_or_ribs(solid, measured)
}

// Bumps

test "nothing that's one cube proud makes a plate read thinner" (seed: u64, wall: PlateWall) {
  expect thinnest(roughened(seed, Point(11, 12, wall))) >= wall * wall
}

test "nothing that's one cube proud thins an inside corner, unless it shuts in some air" (
  seed: u64,
  wall: CornerWall,
) {
  solid = cornered(seed, wall, is_crowded: false)
  expect thinnest(solid) >= wall * wall or model.pieces(model.air_of(solid), 1).size > 1
}

test "bumps that shut in some air are the walls of a cavity, and are found" {
  lid = [Point(7, 6, 6), Point(6, 7, 6), Point(6, 6, 7)]
  solid = shape(Point(14, 14, 14), cube => min(cube.x, min(cube.y, cube.z)) < 6 or lid.has(cube))
  expect thinnest(solid) == 1
}

test "a bump that plugs the gap between two pads is found" {
  solid = shape(Point(14, 14, 14), cube => {
    is_pad = cube.x >= 7 and ((cube.y == 6 and cube.z >= 7) or (cube.z == 6 and cube.y >= 7))
    min(cube.x, min(cube.y, cube.z)) < 6 or is_pad or cube == Point(7, 6, 6)
  })

  expect thinnest(solid) == 1
}

// Ribs

test "a rib or a pin that's two cubes proud is found, down to its foot" {
  (low, width, length) = (Point(each(0, 3), each(0, 2), 5), each(1, 2), each(1, 2, 7))
  high = low.plus(Point(width - 1, length - 1, 1))
  solid = shape(Point(8, 7, 7), cube => cube.z < 5 or Bounds { low, high }.has(cube))
  expect_found(solid, low, high)
}

test "a rib that's two cubes proud of a slope is found" {
  solid = shape(Point(14, 7, 14), cube => cube.z <= cube.x + if cube.y == 3 { 2 } else { 0 })
  for x in 5..9 { expect_found(solid, Point(x, 3, x + 1), Point(x, 3, x + 2)) }
}

// The rib may be a stub or cross the whole plate, and may have a chamfer on its top.
test "a rib of any size reads its width along the middle of its top, and nowhere less" (
  seed: u64,
  width: RibWidth,
  height: RibHeight,
  turns: (Turn?, Turn?),
) {
  var rng = random.new(seed)
  (plate, length) = (width + 1 + rng.below(6), 2 * width + rng.below(4))
  low = Point(2 + rng.below(6), [0, 3][rng.below(2)], plate)
  rib = Bounds { low, high: low.plus(Point(width - 1, length - 1, height - 1)) }
  chamfer = if width >= 3 { rng.below(2) } else { 0 }
  size = rib.high.plus(Point(2 + rng.below(6), [1, 4][rng.below(2)], 2))
  var solid = shape(size, cube => {
    is_crown = cube.z == rib.high.z + chamfer and low.x < cube.x < rib.high.x
    cube.z < plate or rib.has(cube) or (is_crown and low.y <= cube.y <= rib.high.y)
  })

  var middle = shape(size, cube => {
    solid.at(cube)
      and cube.z == rib.high.z + chamfer
      and (2 * cube.x - low.x - rib.high.x).abs() <= 1
  })

  for turn in [turns.0, turns.1].filter_map(turn => turn) {
    (solid, middle) = (turned(solid, turn), turned(middle, turn))
  }

  measured = measure(solid)
  for index, before in walls_without_grooves_or_ribs(solid, measured).cells {
    (wall, ball) = (Int(measured.wall.cells[index]), Int(measured.ball.cells[index]))
    expect wall >= min(Int(before), width * width)
    expect if middle.cells[index] { wall <= max(width * width, ball) } else { wall == Int(before) }
  }
}

// Webs, necks and floors

test "a web between two blocks keeps its own thickness, even if it's one cube long" {
  thickness = each(1, 2)
  solid = shape(Point(13, 6, 6), cube => cube.x != 6 or 2 <= cube.z < 2 + thickness)
  expect Int(measure(solid).wall.at(Point(6, 3, 2))) == thickness * thickness
}

test "a hinge or a neck is found, though each of its cubes touches a block" {
  (length, width, thickness, z) = (each(1, 2), each(1, 2, 5), each(1, 2), each(0, 2))
  (low, high) = (Point(5, 0, z), Point(4 + length, width - 1, z + thickness - 1))
  solid = shape(Point(10 + length, 5, 5), cube => {
    cube.x < low.x or cube.x > high.x or Bounds { low, high }.has(cube)
  })

  expect_found(solid, low, high)
}

test "a neck is found where two blocks meet at an edge" {
  fillers = each([Point(5, 0, 4)][..], [Point(5, 0, 4), Point(4, 0, 5)][..])
  solid = shape(Point(10, 5, 10), cube => {
    (cube.x < 5) == (cube.z < 5) or fillers.has(Point(cube.x, 0, cube.z))
  })

  expect_found(solid, Point(5, 0, 4), Point(5, 4, 4))
}

// A ball of 3 reaches the very edge of a block, so the narrowest necks can read that much.
test "a neck of any length reads at most a third too thick, however thick its blocks are" (
  seed: u64,
  side: BlockSide,
  width: NeckWidth,
  turn: Turn?,
) {
  upright = joined(seed, side, width)
  found = thinnest(if turn is some(about) { turned(upright, about) } else { upright })
  expect found >= width * width
  expect found <= 9 or 9 * found <= 16 * width * width
}

test "a neck of any shape under a groove reads at most a third thicker than its circle" (
  seed: u64,
  side: ShaftSide,
  length: GrooveLength,
  turns: (Turn?, Turn?),
) {
  upright = grooved(seed, side, side, length)
  var solid = copy upright
  var neck = shape(upright.size, cube => cube.z == side + length / 2 and upright.at(cube))
  for turn in [turns.0, turns.1].filter_map(turn => turn) {
    (solid, neck) = (turned(solid, turn), turned(neck, turn))
  }

  measured = measure(solid)
  for island in model.pieces(model.all_cubes(neck.size).filter(cube => neck.at(cube)), 3) {
    least = island.map(cube => measured.wall.at(cube)).min() else panic("an island has a cube")
    expect 9 * Int(least) <= 16 * model.circle(island)
      or island.all(cube => least <= measured.ball.at(cube))
  }
}

test "finding a neck under a groove makes no cube read thinner than its circle" (
  seed: u64,
  length: GrooveLength,
) {
  solid = grooved(seed, 16, 14, length)
  layer = model.all_cubes(solid.size).filter(cube => cube.z == 14 and solid.at(cube))
  width = model.pieces(layer, 2).map(island => model.circle(island)).min() else return
  measured = measure(solid)
  for index, before in walls_without_grooves_or_ribs(solid, measured).cells {
    expect Int(measured.wall.cells[index]) >= min(Int(before), width)
  }
}

test "the floor of a hole is found, even if it's a lid that stands one cube proud" {
  (width, thickness, is_proud) = (each(1, 2), each(1, 2), each(false, true))
  solid = shape(Point(10 + width, 10 + width, 6), cube => {
    outside = max(max(5 - cube.x, cube.x - 4 - width), max(5 - cube.y, cube.y - 4 - width))
    if cube.z == 0 and is_proud { outside <= 1 } else { cube.z < thickness or outside > 0 }
  })

  expect_found(solid, Point(5, 5, 0), Point(4 + width, 4 + width, thickness - 1))
}
