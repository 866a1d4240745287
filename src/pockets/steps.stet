// Reshapes a pocket that would leave a fin under a step in the chosen side.
part of pockets

// The last cube of plastic on the way out from this one.
fn Cutter.surface_over(self, cube: Point) -> Point {
  var last = cube, outer = @side.advance(cube, -1)
  while @measured.wall.is_plastic(outer) { (last, outer) = (outer, @side.advance(outer, -1)) }

  last
}

// Whether this cube would be cored, but for its way out.
fn Cutter.is_blocked(self, cube: Point, wall_cubes: Int) -> Bool {
  proved require wall_cubes > 0

  if not @is_core(cube, wall_cubes) { return false }
  var first = cube
  while @is_core(@side.advance(first, -1), wall_cubes) { first = @side.advance(first, -1) }
  @way_out(first) is none
}

// The ways out that are just inside a step run up its side, as those under a rib do. If the step is
// low, those farther in don't, and the pocket leaves a fin. Given a cube of a thin wall and the
// removed one beside it, this returns the level of the step's top, if they're under one.
pub fn Cutter.step_over(self, removed: Point, fin: Point, wall_cubes: Int) -> Int? {
  proved require wall_cubes > 0

  top = @surface_over(removed)
  is_near_step = @beside(@side.advance(top, 1)).isqrt() <= wall_cubes
  is_under_rib = @side.reach(@surface_over(fin)) < @side.reach(top)
  if is_near_step and not is_under_rib and @is_blocked(fin, wall_cubes) {
    @side.reach(top)
  } else {
    none
  }
}

// Whether a cube has `wall_cubes` of plastic all round it in its layer, from corner to corner.
fn Cutter.has_full_wall(self, cube: Point, wall_cubes: Int) -> Bool {
  neighbor_steps.all(
    step => @side.axis.of(step) != 0 or @beside(cube.plus(step)).isqrt() >= wall_cubes
  )
}

// Takes whole lines out of a pocket, so as to leave a full wall under the steps whose tops are at
// these levels.
pub fn Cutter.clear_of_steps(
  self,
  pocket: [Point],
  tops: Set<Int>,
  wall_cubes: Int,
) -> List<Point> {
  proved require is_pocket(@measured, @side, pocket)
  claim is_pocket(@measured, @side, result)
  claim every cube: Point { result.count_of(cube) <= pocket.count_of(cube) }

  var walled = Set<Point>()
  for cube in pocket {
    if tops.has(@side.reach(cube)) and not @has_full_wall(@side.advance(cube, 1), wall_cubes) {
      walled.add(@side.line(cube))
    }
  }

  pocket.filter(cube => not walled.has(@side.line(cube)))
}
