// A rib in a pocket is plastic between two removed cubes in a row or a column. So is a sleeve's
// rounded side, and there are two ways to tell them apart. Any rib counts if its sides are flat.
// One that `--keep` left is no sleeve, so a kept rib counts whatever its sides are like.
part of hollowed

// Whether the plastic in the removed cube's row lies between two faces of 2 x 2 removed cubes.
// Where a sleeve's rounded side is thin, no two of its rows are that alike.
fn Hollowed.is_rib(self, quarter: Quarter, columns: Int) -> Bool {
  [quarter, Quarter { ..quarter, removed: @side.advance(quarter.removed, 1) }].all(layer => {
    [0, 1].all(row => {
      @is_removed(layer.at(0, row))
        and @is_removed(layer.at(columns, row))
        and @is_filled_between(layer, columns, row)
    })
  })
}

// Returns the ribs below the minimum that have a `spared` cube, as a harm of each side.
pub fn Hollowed.thin_kept_ribs(self, spared: [Point]) -> List<Harm> {
  (first, second) = @side.axis.others()
  var found = List<Harm>()
  for cube in spared {
    for (across, along) in [(first, second), (second, first)] {
      ends = @thin_rib_flanks(cube, across) else continue
      if not @is_more_than_a_bump(cube, across, along) { continue }
      width = across.of(ends[1]) - across.of(ends[0]) - 1
      for removed in ends {
        found.push(Harm { cube, wall_squared: u32(width * width), removed })
      }
    }
  }

  found
}

// The removed cubes on either side of the plastic that runs through `cube` along an axis, if that's
// below the minimum.
fn Hollowed.thin_rib_flanks(self, cube: Point, axis: Axis) -> [Point; 2]? {
  if not @left.is_plastic(cube) { return none }
  enough = @min_cubes()
  var low = axis.of(cube) - 1, high = axis.of(cube) + 1
  while high - low <= enough and @left.is_plastic(axis.moved(cube, low)) { low -= 1 }
  while high - low <= enough and @left.is_plastic(axis.moved(cube, high)) { high += 1 }
  ends = [axis.moved(cube, low), axis.moved(cube, high)]
  if high - low <= enough and ends.all(end => @original.is_plastic(end)) { ends } else { none }
}

// Whether a rib that's thin `across` is so for two cubes of height and two `along` its length.
fn Hollowed.is_more_than_a_bump(self, cube: Point, across: Axis, along: Axis) -> Bool {
  [(-1, -1), (-1, 1), (1, -1), (1, 1)].any(((sideways, inward)) => {
    beside = along.moved(cube, along.of(cube) + sideways)
    [beside, @side.advance(beside, inward), @side.advance(cube, inward)].all(
      other => @thin_rib_flanks(other, across) is not none
    )
  })
}
