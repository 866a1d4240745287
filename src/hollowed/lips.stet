// A lip is the wall between a pocket and the air that was already beside it.
part of hollowed

// Returns the lips that are below the minimum and more than one cube high.
pub fn Hollowed.thin_lips(self) -> List<Harm> {
  var found = List<Harm>()
  reach = @min_cubes()
  @each_quarter(quarter => @each_facing(quarter, reach, (column, row) => {
    if @original.is_plastic(quarter.at(column, row)) { return }
    wall_squared = @lip_thickness(quarter, column, row)
    if @limits.is_thin(wall_squared) and @tall_cube(quarter, column, row) is some(cube) {
      found.push(Harm { cube, wall_squared, removed: quarter.removed })
    }
  }))

  found
}

// The squared thickness between the removed cube and some air, from corner to corner.
//
// The steps of a curved or slanted wall have corners too, which come up to 0.42 nearer to a pocket
// than the wall that it was shaped to leave. So any corner but a notch's may count whole cubes.
fn Hollowed.lip_thickness(self, quarter: Quarter, column: Int, row: Int) -> u32 {
  exact = between_corners(column, row)
  is_notch_corner = @original.is_plastic(quarter.at(column - 1, row + 1))
    and @original.is_plastic(quarter.at(column + 1, row - 1))
    and @is_in_notch(quarter.at(column, row))
  whole_cubes = (column * column + row * row).isqrt() - 1
  u32(if is_notch_corner { exact } else { max(exact, whole_cubes * whole_cubes) })
}

// Whether this air is in a step, a slot or a pit, which has a floor and is open toward the side.
fn Hollowed.is_in_notch(self, air: Point) -> Bool {
  [-1, 1].map(direction => {
    var cube = air
    while @original.has(cube) and not @original.is_plastic(cube) {
      cube = @side.advance(cube, direction)
    }

    @original.is_plastic(cube)
  }) == [false, true]
}

// A cube between the removed one and some air that has more plastic in front of it. If there's
// none, the lip is one cube high, and so a bump.
fn Hollowed.tall_cube(self, quarter: Quarter, columns: Int, rows: Int) -> Point? {
  for row in 0..=rows {
    for column in 0..=columns {
      cube = quarter.at(column, row)
      if @left.is_plastic(cube) and @left.is_plastic(@side.advance(cube, -1)) { return cube }
    }
  }

  none
}
