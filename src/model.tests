// Slow versions of the measurements, written from their definitions. Positions are in half cubes.
import ./grid { Axis, Bounds, Grid, Point }

fn gap_to_cube(position: Int, cube: Int) -> Int {
  max(0, max(2 * cube - position, position - 2 * cube - 2))
}

// The squared distance to the nearest face, edge or corner of any empty cube.
pub fn distance(solid: Grid<Bool>, from: Point) -> Int {
  size = solid.size
  var least = Int.max_value()
  for z in -1..=size.z {
    for y in -1..=size.y {
      for x in -1..=size.x {
        is_in_grid = 0 <= x < size.x and 0 <= y < size.y and 0 <= z < size.z
        if is_in_grid and solid.cells[x + size.x * (y + size.y * z)] { continue }
        (a, b, c) = (gap_to_cube(from.x, x), gap_to_cube(from.y, y), gap_to_cube(from.z, z))
        least = min(least, a * a + b * b + c * c)
      }
    }
  }

  least
}

// Tries every ball on every cube, and returns the cubes' squared diameters in the grid's order.
pub fn balls(solid: Grid<Bool>) -> List<Int> {
  size = solid.size
  var largest = List.filled(solid.cells.size, 0)
  for z in 0..=2 * size.z {
    for y in 0..=2 * size.y {
      for x in 0..=2 * size.x {
        ball = distance(solid, Point(x, y, z))
        for index in 0..largest.size {
          a = 2 * (index % size.x) + 1 - x
          b = 2 * (index / size.x % size.y) + 1 - y
          c = 2 * (index / size.x / size.y) + 1 - z
          if a * a + b * b + c * c < ball { largest[index] = max(largest[index], ball) }
        }
      }
    }
  }

  largest
}

pub fn all_cubes(size: Point) -> List<Point> {
  List.filled_by(
    size.x * size.y * size.z,
    n => Point(n % size.x, n / size.x % size.y, n / size.x / size.y),
  )
}

pub fn cubes_in(bounds: Bounds) -> List<Point> {
  size = bounds.high.combine(bounds.low, (high, low) => high - low + 1)
  all_cubes(size).map(step => bounds.low.plus(step))
}

pub fn is_filled(solid: Grid<Bool>, cube: Point) -> Bool { solid.has(cube) and solid.at(cube) }

// This doesn't call Bounds.has, since the code that it checks does.
pub fn is_kept(keep: [Bounds], cube: Point) -> Bool {
  keep.any(box => Axis.all.all(axis => axis.of(box.low) <= axis.of(cube) <= axis.of(box.high)))
}

// Tries every solid block, and returns the side of the largest that includes each cube.
pub fn blocks(solid: Grid<Bool>) -> List<Int> {
  var largest = List.filled(solid.cells.size, 0)
  for corner in all_cubes(solid.size) {
    for side in 1..=solid.size.x {
      block = all_cubes(Point(side, side, side)).map(offset => corner.plus(offset))
      if not block.all(cube => is_filled(solid, cube)) { break }
      for cube in block {
        largest[solid.index(cube)] = max(largest[solid.index(cube)], side)
      }
    }
  }

  largest
}

fn touch(a: Point, b: Point) -> Bool {
  (a.x - b.x).abs() <= 1 and (a.y - b.y).abs() <= 1 and (a.z - b.z).abs() <= 1
}

// Splits cubes into the pieces that are joined by steps of at most this squared length.
pub fn pieces(take cubes: List<Point>, longest: Int) -> List<List<Point>> {
  var found = List<List<Point>>()
  while cubes.pop() is some(first) {
    var piece: List<Point> = [first], at = 0
    while at < piece.size {
      from = piece[at]
      piece.append(cubes.filter(cube => cube.squared_distance(from) <= longest))
      cubes.retain(cube => cube.squared_distance(from) > longest)
      at += 1
    }

    found.push(piece)
  }

  found
}

// The empty cubes of the grid, and of one more layer all around it.
pub fn air_of(solid: Grid<Bool>) -> List<Point> {
  all_cubes(solid.size.map(n => n + 2))
    .map(cube => cube.map(n => n - 1))
    .filter(cube => not is_filled(solid, cube))
}

// The patch is in one piece. Or the cube faces just one piece, and all are joined within two cubes.
fn is_one_wall(cube: Point, patch: List<Point>, wall: [Point]) -> Bool {
  parts = pieces(patch, 1)
  if parts.size == 1 { return true }
  if parts.count(part => part.any(under => cube.squared_distance(under) == 1)) != 1 { return false }
  box = Bounds { low: cube.map(n => n - 2), high: cube.map(n => n + 2) }
  pieces(wall.filter(other => box.has(other)), 1).any(part => patch.all(under => part.has(under)))
}

// Tries every feature of every width, and says of each cube whether it's in a bump.
pub fn bumps(solid: Grid<Bool>) -> List<Bool> {
  (cubes, air, sides) = (all_cubes(solid.size), air_of(solid), blocks(solid))
  var found = List.filled(cubes.size, false)
  for width in 1..(sides.max() else 0) {
    wall = cubes.filter(cube => sides[solid.index(cube)] > width)
    for feature in pieces(cubes.filter(cube => 0 < sides[solid.index(cube)] <= width), 3) {
      lies_on_wall = feature.all(cube => {
        patch = wall.filter(under => touch(cube, under))
        if not is_one_wall(cube, patch, wall) or not air.any(other => touch(cube, other)) {
          return false
        }

        common = if patch.any(under => cube.squared_distance(under) == 1) {
          wall.filter(next => patch.any(under => touch(next, under)))
        } else {
          near = cubes.filter(other => solid.at(other) and touch(cube, other))
          if pieces(near, 1).size != 1 { return false }
          patch
        }

        feature.all(other => not touch(cube, other) or common.any(under => touch(other, under)))
      })

      if not lies_on_wall { continue }
      if pieces(air.filter(other => feature.any(cube => touch(cube, other))), 1).size == 1 {
        for cube in feature { found[solid.index(cube)] = true }
      }
    }
  }

  found
}

// Tries every ball along every axis, and returns each neck's squared width and its cubes.
pub fn necks(solid: Grid<Bool>) -> List<(Int, List<Point>)> {
  cubes = all_cubes(solid.size).filter(cube => solid.at(cube))
  field = Grid.of(solid.size.map(n => 2 * n + 1), point => distance(solid, point))
  var found = List<(Int, List<Point>)>()
  for middle in all_cubes(field.size).filter(point => field.at(point) > 0) {
    ball = field.at(middle)
    rolls_evenly = Axis.all.all(axis => {
      (distance(solid, shifted(middle, axis, -2)) >= ball)
        == (distance(solid, shifted(middle, axis, 2)) >= ball)
    })

    if not rolls_evenly or ball.isqrt().pow(2) != ball { continue }
    for axis in Axis.all {
      ends = [-ball.isqrt(), ball.isqrt()].map(gap => shifted(middle, axis, gap))
      is_at_corner = ends.any(end => Axis.all.any(across => {
        across != axis and [-1, 1].any(gap => distance(solid, shifted(end, across, gap)) > 0)
      }))

      if is_at_corner and ends.all(end => field.at(end) == 0) {
        found.push(
          (
            ball,
            cubes.filter(cube => [ends[0], middle, ends[1]].any(point => {
              touch(point, cube.map(n => 2 * n + 1))
            })),
          )
        )
      }
    }
  }

  found
}

// Tries every circle in an island of cubes that lie in one layer, and returns the largest squared
// diameter that fits.
pub fn circle(island: [Point]) -> Int {
  box = Bounds.around(island)
  size = box.high.combine(box.low, (high, low) => high - low + 1)
  air = all_cubes(size.map(n => n + 2))
    .map(offset => box.low.plus(offset).map(n => n - 1))
    .filter(cube => not island.has(cube))
  var largest = 0
  for axis in Axis.all.filter(axis => axis.of(size) == 1) {
    beside = air.filter(cube => axis.of(cube) == axis.of(box.low))
    for offset in all_cubes(axis.moved(size.map(n => 2 * n), 1)) {
      from = box.low.map(n => 2 * n).plus(offset)
      gaps = beside.map(cube => from.combine(cube, (position, n) => gap_to_cube(position, n)))
      largest = max(largest, gaps.map(gap => gap.squared_distance(Point(0, 0, 0))).min() else 0)
    }
  }

  largest
}

// Whether the air at this cube touches no plastic in its layer, and is shut in along the axis by
// two walls that the floor's line joins.
fn is_groove(solid: Grid<Bool>, axis: Axis, air: Point, floor: Point) -> Bool {
  around = all_cubes(Point(3, 3, 3)).map(step => air.plus(step).map(n => n - 1))
  if around.any(cube => axis.of(cube) == axis.of(air) and is_filled(solid, cube)) { return false }
  [-1, 1].all(direction => {
    var gap = 0
    while is_filled(solid, shifted(floor, axis, gap)) {
      if is_filled(solid, shifted(air, axis, gap)) { return true }
      gap += direction
    }

    false
  })
}

// Tries every island of every layer, and returns the squared width and the cubes of each that has a
// groove two cubes away.
pub fn grooved_necks(solid: Grid<Bool>) -> List<(Int, List<Point>)> {
  cubes = all_cubes(solid.size).filter(cube => solid.at(cube))
  var found = List<(Int, List<Point>)>()
  for axis in Axis.all {
    offsets = all_cubes(axis.moved(Point(5, 5, 5), 1)).map(n => axis.moved(n.map(k => k - 2), 0))
    for level in 0..axis.of(solid.size) {
      for island in pieces(cubes.filter(cube => axis.of(cube) == level), 2) {
        if island.any(floor => offsets.any(by => is_groove(solid, axis, floor.plus(by), floor))) {
          found.push((circle(island), island))
        }
      }
    }
  }

  found
}

// Tries every box that's two cubes high and could be the foot of a rib. Returns the squared width
// and the cube for each cube in the middle of a rib's top.
pub fn ribs(solid: Grid<Bool>) -> List<(Int, Point)> {
  var found = List<(Int, Point)>()
  for corner in all_cubes(solid.size).filter(cube => solid.at(cube)) {
    for up in Axis.all {
      for across in Axis.all.filter(axis => axis != up) {
        along = Axis.all.filter(axis => axis != up and axis != across)[0]
        for sign in [-1, 1] {
          found.append(ribs_from(solid, across.of(solid.size), along.of(solid.size), (x, y, z) => {
            shifted(shifted(shifted(corner, across, x), along, y), up, sign * z)
          }))
        }
      }
    }
  }

  found
}

// `at` gives the cube that's x across, y along and z up from the box's corner.
fn ribs_from(
  solid: Grid<Bool>,
  widest: Int,
  longest: Int,
  at: fn(Int, Int, Int) -> Point,
) -> List<(Int, Point)> {
  var found = List<(Int, Point)>()
  if is_filled(solid, at(-1, 0, 0)) { return found }
  for width in 1..=widest {
    // Each slice's two layers, from one cube outside the box to one cube outside it again.
    upright = List.filled_by(2 * (width + 2), n => 0 < n / 2 <= width)
    slices = List.filled_by(longest + 2, y => {
      List.filled_by(upright.size, n => is_filled(solid, at(n / 2 - 1, y - 1, n % 2)))
    })

    if slices[0] == upright { continue }
    length = slices[1..].find_where(slice => slice != upright) else panic("the grid ends")
    ends = [-1, length].map(y => {
      List.filled_by(2 * (width + 4), n => is_filled(solid, at(n / 2 - 2, y, n % 2)))
    })

    is_stub = ends.any(end => not end.has(true)) and ends.any(end => not end.has(false))
    if length < 2 or (length < width and not is_stub) { continue }
    for y in 0..length {
      face = [-2, -1, width, width + 1].map(x => is_filled(solid, at(x, y, -1)))
      if not (face[1] and face[2] and (face[0] or face[3])) { continue }
      for x in [(width - 1) / 2, width / 2] {
        var z = 0
        while is_filled(solid, at(x, y, z + 1)) { z += 1 }
        beside = List.filled_by(z + 1, level => [at(-1, y, level), at(width, y, level)])
        if beside.all(pair => not pair.any(cube => is_filled(solid, cube))) {
          found.push((width * width, at(x, y, z)))
        }
      }
    }
  }

  found
}

fn shifted(point: Point, axis: Axis, gap: Int) -> Point { axis.moved(point, axis.of(point) + gap) }

// Passes each wall outward to the neighbors that are a cube shallower, until nothing changes.
fn pass_outward(solid: Grid<Bool>, edit found: List<Int>) {
  cubes = all_cubes(solid.size)
  depths = cubes.map(cube => F64(distance(solid, cube.map(n => 2 * n + 1))).sqrt() / 2.0)
  var links = List<(Int, Int)>()
  for outer, a in cubes {
    for inner, b in cubes {
      if solid.cells[outer] and touch(a, b) and depths[inner] >= depths[outer] + 1.0 {
        links.push((outer, inner))
      }
    }
  }

  while links.first_where(((outer, inner)) => found[outer] < found[inner]) is some((outer, inner)) {
    found[outer] = found[inner]
  }
}

fn take_back(solid: Grid<Bool>, at: [(Int, List<Point>)], own: [Int], edit found: List<Int>) {
  passed = copy found
  for (ball, neck) in at {
    indexes = neck.map(cube => solid.index(cube))
    if indexes.any(index => 9 * passed[index] <= 16 * ball) { continue }
    for index in indexes { found[index] = found[index].clamp(0, max(ball, own[index])) }
  }
}

// Passes the balls outward with the bumps on and with them off, takes that back at the necks that
// it hides, passes the walls into the bumps, and takes them back at the necks under a groove and on
// top of the ribs.
pub fn walls(solid: Grid<Bool>) -> List<Int> {
  (cubes, is_bump) = (all_cubes(solid.size), bumps(solid))
  shaved = Grid {
    ..solid,
    cells: List.filled_by(cubes.size, n => solid.cells[n] and not is_bump[n]),
  }

  own = balls(solid)
  var found = copy own
  pass_outward(solid, edit found)
  pass_outward(shaved, edit found)
  take_back(solid, necks(shaved), own, edit found)
  for index, cube in cubes {
    if not is_bump[index] { continue }
    for gap in 1..=3 {
      nearest = cubes.filter(other => shaved.at(other) and other.squared_distance(cube) == gap)
      for other in nearest { found[index] = max(found[index], found[solid.index(other)]) }
      if not nearest.is_empty() { break }
    }
  }

  take_back(solid, grooved_necks(solid), own, edit found)
  for (ball, cube) in ribs(solid) {
    index = solid.index(cube)
    found[index] = min(found[index], max(ball, own[index]))
  }

  found
}
