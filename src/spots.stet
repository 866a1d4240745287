// Groups the cubes that are in trouble into spots, and picks the worst cube of each.
import parallel
import ./grid { Bounds, Grid, Point, neighbor_steps }
import ./limits { Limits }
import ./thickness { Measurement }
import ./trouble { Trouble, thickest_nearby }

// Groups the marked cubes that touch by a face, an edge or a corner.
pub fn groups(take marked: Grid<Bool>) -> List<List<Point>> {
  var found = List<List<Point>>()
  for index in 0..marked.cells.size {
    if marked.cells[index] { found.push(remove_group(edit marked, marked.point(index))) }
  }

  found
}

fn remove_group(edit marked: Grid<Bool>, first: Point) -> List<Point> {
  marked.cells[marked.index(first)] = false
  var group: List<Point> = [first], visited = 0
  while visited < group.size {
    for step in neighbor_steps {
      next = group[visited].plus(step)
      if marked.has(next) and marked.at(next) {
        marked.cells[marked.index(next)] = false
        group.push(next)
      }
    }

    visited += 1
  }

  group
}

// An exact fraction of squared thicknesses, which is larger where the trouble is worse.
data Severity { above: u32, below: u32 }

fn Severity.exceeds(self, other: Severity) -> Bool {
  u64(@above) * u64(other.below) > u64(other.above) * u64(@below)
}

fn severity(trouble: Trouble, wall: Grid<u32>, cube: Point) -> Severity {
  match trouble {
    :heavy => Severity { above: wall.at(cube), below: 1 }
    :thin => Severity { above: 1, below: wall.at(cube) }
    :abrupt => Severity { above: thickest_nearby(wall, cube), below: wall.at(cube) }
  }
}

pub data Spot { trouble: Trouble, cubes: List<Point>, worst: Point }

// Of the cubes that are equally bad, the deepest and most central makes the most telling slices.
fn worst_cube(trouble: Trouble, measured: Measurement, cubes: [Point]) -> Point {
  severities = parallel.map(cubes, cube => severity(trouble, measured.wall, cube))
  var highest = severities[0]
  for candidate in severities {
    if candidate.exceeds(highest) { highest = candidate }
  }

  var tied = List<Point>()
  for at, cube in cubes {
    if not highest.exceeds(severities[at]) { tied.push(cube) }
  }

  middle = Bounds.around(tied).middle()
  tied.min_by(cube => (-Int(measured.depth.at(cube)), cube.squared_distance(middle)))
    else panic("the worst cube ties with itself")
}

// Returns the spots that have this kind of trouble, the worst first and then the largest.
pub fn find(trouble: Trouble, measured: Measurement, limits: Limits) -> List<Spot> {
  var found = List<Spot>()
  for cubes in take groups(trouble.cubes(measured.wall, limits)) {
    worst = worst_cube(trouble, measured, cubes)
    found.push(Spot { trouble, cubes, worst })
  }

  found.sort_by_int(spot => -spot.cubes.size)
  found.sort_with((a, b) => {
    severity(trouble, measured.wall, a.worst).exceeds(severity(trouble, measured.wall, b.worst))
  })

  found
}
