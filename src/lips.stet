// Measures the lips, which are the walls that pockets leave between themselves and the air beside
// them, in the layers across the pull.
//
// A low lip's cubes take the wall of the plastic under it, as a square edge does. So it's measured
// as calipers would, straight across from a removed cube to one that was already empty. The walls
// that are left standing inside a pocket are measured that way too.
import ./grid { Axis, Grid, Point }
import ./harm { Harm }
import ./limits { Limits }
import ./sides { Side }

// `before` has the original's walls, and `left` is the hollowed part.
type Hollowed { before: read Grid<u32>, left: read Grid<Bool>, side: Side }

fn Hollowed.is_removed(self, cube: Point) -> Bool {
  @before.is_plastic(cube) and not @left.is_plastic(cube)
}

// Whether this air is in a step, a slot or a pit, which has a floor and is open toward the side.
fn Hollowed.is_in_notch(self, air: Point) -> Bool {
  [-1, 1].map(direction => {
    var cube = air
    while @before.has(cube) and not @before.is_plastic(cube) {
      cube = @side.advance(cube, direction)
    }

    @before.is_plastic(cube)
  }) == [false, true]
}

// A quarter of the layer around a removed cube. A column and a row are each a step away from it.
data Quarter { removed: Point, column: Point, row: Point }

fn Quarter.at(self, column: Int, row: Int) -> Point {
  @removed.plus(@column.map(n => n * column)).plus(@row.map(n => n * row))
}

fn Quarter.transposed(self) -> Quarter { Quarter { ..self, column: @row, row: @column } }

// The squared distance between the nearest corners of two cubes in a layer.
fn between_corners(columns: Int, rows: Int) -> Int {
  max(columns - 1, 0).pow(2) + max(rows - 1, 0).pow(2)
}

// The squared thickness between the removed cube and some air, from corner to corner.
//
// The steps of a curved or slanted wall have corners too, which come up to 0.42 nearer to a pocket
// than the wall that it was shaped to leave. So any corner but a notch's may count whole cubes.
fn Hollowed.thickness(self, quarter: Quarter, column: Int, row: Int) -> u32 {
  exact = between_corners(column, row)
  is_notch_corner = @before.is_plastic(quarter.at(column - 1, row + 1))
    and @before.is_plastic(quarter.at(column + 1, row - 1))
    and @is_in_notch(quarter.at(column, row))
  whole_cubes = (column * column + row * row).isqrt() - 1
  u32(if is_notch_corner { exact } else { max(exact, whole_cubes * whole_cubes) })
}

// A cube between the removed one and some air that has more plastic in front of it. If there's
// none, the lip is one cube high, and so a bump.
fn Hollowed.tall_cube(self, quarter: Quarter, columns: Int, rows: Int) -> Point? {
  for row in 0..=rows {
    for column in 0..=columns {
      cube = quarter.at(column, row)
      if @left.is_plastic(cube) and @left.is_plastic(@side.advance(cube, -1)) { return cube }
    }
  }

  none
}

// Visits the column and row of each empty cube within reach that has only plastic in the rectangle
// between it and the removed one. Behind any other, there's a thinner wall.
fn Hollowed.each_facing(self, quarter: Quarter, reach: Int, visit: fn(Int, Int)) {
  var last_column = reach, row = 0
  while row <= reach and last_column >= 0 {
    var column = if row == 0 { 1 } else { 0 }
    while column <= last_column and @left.is_plastic(quarter.at(column, row)) { column += 1 }
    if column <= last_column {
      last_column = column - 1
      visit(column, row)
    }

    row += 1
  }
}

// Visits the four quarters around each removed cube.
fn Hollowed.each_quarter(self, visit: fn(Quarter)) {
  (across, along) = @side.axis.others()
  for index, wall in @before.cells {
    if wall == 0 or @left.cells[index] { continue }
    for (first, second) in [(-1, -1), (-1, 1), (1, -1), (1, 1)] {
      visit(Quarter {
        removed: @before.point(index),
        column: across.step(first),
        row: along.step(second),
      })
    }
  }
}

// Returns the lips that are below the minimum and more than one cube high.
pub fn thin(before: Grid<u32>, left: Grid<Bool>, side: Side, limits: Limits) -> List<Harm> {
  (part, reach) = (Hollowed { before, left, side }, limits.cubes_for(limits.min))
  var found = List<Harm>()
  part.each_quarter(quarter => part.each_facing(quarter, reach, (column, row) => {
    if before.is_plastic(quarter.at(column, row)) { return }
    wall_squared = part.thickness(quarter, column, row)
    if limits.is_thin(wall_squared) and part.tall_cube(quarter, column, row) is some(cube) {
      found.push(Harm { removed: quarter.removed, cube, wall_squared })
    }
  }))

  found
}

// Whether a row has plastic all the way between the removed cube's column and this one.
fn Hollowed.is_filled_between(self, quarter: Quarter, columns: Int, row: Int) -> Bool {
  for column in 1..columns {
    if not @left.is_plastic(quarter.at(column, row)) { return false }
  }

  true
}

// Whether the plastic in the removed cube's row lies between two faces of 2 x 2 removed cubes.
// Where a sleeve's rounded side is thin, no two of its rows are that alike.
fn Hollowed.is_rib(self, quarter: Quarter, columns: Int) -> Bool {
  [quarter, Quarter { ..quarter, removed: @side.advance(quarter.removed, 1) }].all(layer => {
    [0, 1].all(row => {
      @is_removed(layer.at(0, row))
        and @is_removed(layer.at(columns, row))
        and @is_filled_between(layer, columns, row)
    })
  })
}

// Whether plastic bars every direct way from face to face across the rectangle.
fn Hollowed.is_parted(self, quarter: Quarter, columns: Int, rows: Int) -> Bool {
  var is_reached = List.filled_by(columns + 1, column => column == 0)
  for row in 0..=rows {
    for column in 0..=columns {
      is_next = is_reached[column] or (column > 0 and is_reached[column - 1])
      is_reached[column] = is_next and not @left.is_plastic(quarter.at(column, row))
    }
  }

  not is_reached[columns]
}

// Whether the plastic in the removed cube's row gets wider before it narrows or ends, going one
// way.
fn Hollowed.widens(self, quarter: Quarter, columns: Int, step: Int) -> Bool {
  var row = step
  while @is_filled_between(quarter, columns, row) {
    if @left.is_plastic(quarter.at(0, row)) or @left.is_plastic(quarter.at(columns, row)) {
      return true
    }

    row += step
  }

  false
}

// Whether the plastic between the removed cube and the one that faces it is a web that's two or
// more cubes high. `least` is the minimum in whole cubes.
fn Hollowed.is_web(self, quarter: Quarter, columns: Int, rows: Int, least: Int) -> Bool {
  front = Quarter { ..quarter, removed: @side.advance(quarter.removed, -1) }
  if not @is_parted(front, columns, rows) { return false }

  // The rounded top of a thick sleeve is below the minimum for two layers too. The second has a
  // squared width of about 16 times the wall, and at least 12 times from corner to corner.
  is_upright = @left.is_plastic(front.at(1, 0)) or (rows > 0 and @left.is_plastic(front.at(0, 1)))
  if not is_upright and between_corners(columns, rows) / 12 >= least { return false }

  // A web widens at both ends, as a square corner or a rounded side doesn't. One on a diagonal
  // always does, since it fills the rectangle's other two corners.
  rows > 0 or [-1, 1].all(step => @widens(quarter, columns, step))
}

// Returns the ribs and webs below the minimum, which have removed cubes on both sides, as a lip of
// each side.
pub fn thin_inner_walls(
  before: Grid<u32>,
  left: Grid<Bool>,
  side: Side,
  limits: Limits,
) -> List<Harm> {
  (part, reach) = (Hollowed { before, left, side }, limits.cubes_for(limits.min))
  var found = List<Harm>()
  part.each_quarter(quarter => part.each_facing(quarter, reach, (column, row) => {
    if column + row == 1 or not before.is_plastic(quarter.at(column, row)) { return }

    // A wall that's square to the grid is turned to be measured along a row.
    (turned, columns, rows) = if column > 0 {
      (quarter, column, row)
    } else {
      (quarter.transposed(), row, 0)
    }

    wall_squared = u32(between_corners(columns, rows))
    if not limits.is_thin(wall_squared) { return }
    if (rows == 0 and part.is_rib(turned, columns)) or part.is_web(turned, columns, rows, reach) {
      // On a diagonal, two of its cubes are beside the removed one, and neither may be favored.
      found.push(Harm { removed: quarter.removed, cube: turned.at(1, 0), wall_squared })
      if rows > 0 {
        found.push(Harm { removed: quarter.removed, cube: turned.at(0, 1), wall_squared })
      }
    }
  }))

  found
}

// The removed cubes on either side of the plastic that runs through `cube` along an axis, if that's
// below the minimum.
fn Hollowed.flanks(self, cube: Point, axis: Axis, limits: Limits) -> [Point; 2]? {
  if not @left.is_plastic(cube) { return none }
  enough = limits.cubes_for(limits.min)
  var low = axis.of(cube) - 1, high = axis.of(cube) + 1
  while high - low <= enough and @left.is_plastic(axis.moved(cube, low)) { low -= 1 }
  while high - low <= enough and @left.is_plastic(axis.moved(cube, high)) { high += 1 }
  ends = [axis.moved(cube, low), axis.moved(cube, high)]
  if high - low <= enough and ends.all(end => @before.is_plastic(end)) { ends } else { none }
}

// Whether a rib that's thin `across` is so for two cubes of height and two `along` its length.
fn Hollowed.is_more_than_a_bump(
  self,
  cube: Point,
  across: Axis,
  along: Axis,
  limits: Limits,
) -> Bool {
  [(-1, -1), (-1, 1), (1, -1), (1, 1)].any(((sideways, inward)) => {
    beside = along.moved(cube, along.of(cube) + sideways)
    [beside, @side.advance(beside, inward), @side.advance(cube, inward)].all(
      other => @flanks(other, across, limits) is not none
    )
  })
}

// A rib that `--keep` leaves is no sleeve, so it counts even if its sides aren't flat. This returns
// those below the minimum that have a `spared` cube, as a lip of each side.
pub fn thin_ribs(
  spared: [Point],
  before: Grid<u32>,
  left: Grid<Bool>,
  side: Side,
  limits: Limits,
) -> List<Harm> {
  part = Hollowed { before, left, side }
  (first, second) = side.axis.others()
  var found = List<Harm>()
  for cube in spared {
    for (across, along) in [(first, second), (second, first)] {
      ends = part.flanks(cube, across, limits) else continue
      if not part.is_more_than_a_bump(cube, across, along, limits) { continue }
      width = across.of(ends[1]) - across.of(ends[0]) - 1
      for removed in ends {
        found.push(Harm { removed, cube, wall_squared: u32(width * width) })
      }
    }
  }

  found
}
