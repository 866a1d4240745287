// Measures the walls that the pockets leave, in each layer across the pull.
//
// A low wall's cubes take the thickness of the plastic under it, as a square edge's do. So these
// are measured as calipers would, straight across from a removed cube to the air that faces it.
// - `thin_lips` looks between a removed cube and one that was already empty.
// - `thin_ribs_and_webs` looks between two removed cubes, whatever left the plastic there.
// - `thin_kept_ribs` holds the ribs that `--keep` left to a stricter rule.
import ./grid { Axis, Grid, Point }
import ./harm { Harm }
import ./limits { Limits }
import ./sides { Side }

part hollowed/lips, hollowed/ribs, hollowed/webs

pub data Hollowed {
  original: read Grid<u32>,  // the walls before hollowing
  left: read Grid<Bool>,     // the cubes that are left
  side: Side,
  limits: Limits,
}

fn Hollowed.is_removed(self, cube: Point) -> Bool {
  @original.is_plastic(cube) and not @left.is_plastic(cube)
}

// The minimum, rounded up to whole cubes.
fn Hollowed.min_cubes(self) -> Int { @limits.cubes_for(@limits.min) }

// A quarter of the layer around a removed cube. A column and a row are each a step away from it.
data Quarter { removed: Point, column: Point, row: Point }

fn Quarter.at(self, column: Int, row: Int) -> Point {
  @removed.plus(@column.map(n => n * column)).plus(@row.map(n => n * row))
}

fn Quarter.transposed(self) -> Quarter { Quarter { ..self, column: @row, row: @column } }

// The squared distance between the nearest corners of two cubes in a layer.
fn between_corners(columns: Int, rows: Int) -> Int {
  max(columns - 1, 0).pow(2) + max(rows - 1, 0).pow(2)
}

// Visits the four quarters around each removed cube.
fn Hollowed.each_quarter(self, visit: fn(Quarter)) {
  (across, along) = @side.axis.others()
  for index, wall_squared in @original.cells {
    if wall_squared == 0 or @left.cells[index] { continue }
    for (first, second) in [(-1, -1), (-1, 1), (1, -1), (1, 1)] {
      visit(Quarter {
        removed: @original.point(index),
        column: across.step(first),
        row: along.step(second),
      })
    }
  }
}

// Visits the column and row of each empty cube within reach that has only plastic in the rectangle
// between it and the removed one. Behind any other, there's a thinner wall.
fn Hollowed.each_facing(self, quarter: Quarter, reach: Int, visit: fn(Int, Int)) {
  var last_column = reach, row = 0
  while row <= reach and last_column >= 0 {
    var column = if row == 0 { 1 } else { 0 }
    while column <= last_column and @left.is_plastic(quarter.at(column, row)) { column += 1 }
    if column <= last_column {
      last_column = column - 1
      visit(column, row)
    }

    row += 1
  }
}

// Whether a row has plastic all the way between the removed cube's column and this one.
fn Hollowed.is_filled_between(self, quarter: Quarter, columns: Int, row: Int) -> Bool {
  for column in 1..columns {
    if not @left.is_plastic(quarter.at(column, row)) { return false }
  }

  true
}

// Returns the ribs and webs that are below the minimum, as a harm of each side. One search finds
// both, since it takes most of the time.
pub fn Hollowed.thin_ribs_and_webs(self) -> List<Harm> {
  var found = List<Harm>()
  reach = @min_cubes()
  @each_quarter(quarter => @each_facing(quarter, reach, (column, row) => {
    if column + row == 1 or not @original.is_plastic(quarter.at(column, row)) { return }

    // A wall that's square to the grid is turned to be measured along a row.
    (turned, columns, rows) = if column > 0 {
      (quarter, column, row)
    } else {
      (quarter.transposed(), row, 0)
    }

    wall_squared = u32(between_corners(columns, rows))
    if not @limits.is_thin(wall_squared) { return }
    if (rows == 0 and @is_rib(turned, columns)) or @is_web(turned, columns, rows) {
      // On a diagonal, two of its cubes are beside the removed one, and neither may be favored.
      harm = Harm { cube: turned.at(1, 0), wall_squared, removed: quarter.removed }
      found.push(harm)
      if rows > 0 { found.push(Harm { ..harm, cube: turned.at(0, 1) }) }
    }
  }))

  found
}
