// A web in a pocket is plastic that's pinched between two removed cubes, at any angle.
part of hollowed

// Whether the plastic between the removed cube and the one that faces it is a web that's two or
// more cubes high.
fn Hollowed.is_web(self, quarter: Quarter, columns: Int, rows: Int) -> Bool {
  front = Quarter { ..quarter, removed: @side.advance(quarter.removed, -1) }
  if not @is_parted(front, columns, rows) { return false }

  // The rounded top of a thick sleeve is below the minimum for two layers too. The second has a
  // squared width of about 16 times the wall, and at least 12 times from corner to corner.
  is_upright = @left.is_plastic(front.at(1, 0)) or (rows > 0 and @left.is_plastic(front.at(0, 1)))
  if not is_upright and between_corners(columns, rows) / 12 >= @min_cubes() { return false }

  // A web widens at both ends, as a square corner or a rounded side doesn't. One on a diagonal
  // always does, since it fills the rectangle's other two corners.
  rows > 0 or [-1, 1].all(step => @widens(quarter, columns, step))
}

// Whether plastic bars every direct way from face to face across the rectangle.
fn Hollowed.is_parted(self, quarter: Quarter, columns: Int, rows: Int) -> Bool {
  var is_reached = List.filled_by(columns + 1, column => column == 0)
  for row in 0..=rows {
    for column in 0..=columns {
      is_next = is_reached[column] or (column > 0 and is_reached[column - 1])
      is_reached[column] = is_next and not @left.is_plastic(quarter.at(column, row))
    }
  }

  not is_reached[columns]
}

// Whether the plastic in the removed cube's row gets wider before it narrows or ends, going one
// way.
fn Hollowed.widens(self, quarter: Quarter, columns: Int, step: Int) -> Bool {
  var row = step
  while @is_filled_between(quarter, columns, row) {
    if @left.is_plastic(quarter.at(0, row)) or @left.is_plastic(quarter.at(columns, row)) {
      return true
    }

    row += step
  }

  false
}
