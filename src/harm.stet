// What a hollow leaves too thin, and which hollow is to blame for it.
import ./grid { Grid, Point }
import ./limits { Limits }
import ./nearest { Gaps }
import ./thickness { Measurement }

// `cube` is in a wall that's left below the minimum, which counts against the hollow that `removed`
// is in. `wall_squared` is 0 where the plastic meets only by an edge.
pub data Harm { cube: Point, wall_squared: u32, removed: Point }

pub spec fn is_no_thinner(old_walls: [u32], new_walls: [u32], limits: Limits) -> Bool {
  old_walls.size == new_walls.size and every index, wall_squared in new_walls {
    wall_squared == 0 or wall_squared >= old_walls[index] or not limits.is_thin(wall_squared)
  }
}

// Returns the cubes that measure below the minimum after hollowing, and thinner than before.
pub fn thinned_cubes(before: Measurement, after: Measurement, limits: Limits) -> List<Harm> {
  claim if result.is_empty() {
    is_no_thinner(before.wall.cells, after.wall.cells, limits)
      and is_no_thinner(before.narrowest.cells, after.narrowest.cells, limits)
  }

  thinned = newly_thin(before.wall.cells, after.wall.cells, limits)
    + newly_thin(before.narrowest.cells, after.narrowest.cells, limits)
  if thinned.is_empty() { return [] }
  removed = Gaps(before.wall.size, cube => before.wall.at(cube) > 0 and after.wall.at(cube) == 0)
  blame_nearest(thinned, after.narrowest, removed)
}

// Returns the indexes of the walls that are below the minimum, and thinner than they were.
fn newly_thin(old_walls: [u32], new_walls: [u32], limits: Limits) -> List<Int> {
  require old_walls.size == new_walls.size
  claim if result.is_empty() { is_no_thinner(old_walls, new_walls, limits) }

  var found = List<Int>()
  for index, wall_squared in new_walls {
    if 0 < wall_squared < old_walls[index] and limits.is_thin(wall_squared) { found.push(index) }
  }

  found
}

// A thinned cube needn't be beside a pocket, so it counts against the nearest removed cubes.
fn blame_nearest(thinned: [Int], walls: Grid<u32>, removed: Gaps) -> List<Harm> {
  claim not result.is_empty()

  var found = List<Harm>()
  for index in thinned {
    (cube, wall_squared) = (walls.point(index), walls.cells[index])
    removed.each_nearest(cube, nearest => found.push(Harm { cube, wall_squared, removed: nearest }))
  }

  if found.is_empty() { panic("a cube only gets thinner if one near it was removed") }
  found
}

// The number of the hollow that's to blame. `owners` has that of each removed cube.
pub fn Harm.hollow(self, owners: Grid<u32?>) -> Int {
  Int(owners.at(@removed) else panic("a removed cube has an owner"))
}

// Returns the thinnest harm that each hollow does, or the first of those.
pub fn worst_by_hollow(harms: [Harm], owners: Grid<u32?>) -> Map<Int, Harm> {
  claim result.is_empty() == harms.is_empty()

  var worst = Map<Int, Harm>()
  for harm in harms {
    edit known = worst.get_or_insert(harm.hollow(owners), harm)
    if harm.wall_squared < known.wall_squared { known = harm }
  }

  worst
}
