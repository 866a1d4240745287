// Groups the cubes that are in trouble into spots, and picks the worst cube of each.
import parallel
import ./grid { Bounds, Grid, Point, in_contact, index_in, is_filled, neighbor_steps }
import ./limits { Limits }
import ./thickness { Measurement }
import ./trouble { Trouble, thickest_nearby }

// Each cube after the first touches an earlier one.
pub spec fn is_connected(group: [Point]) -> Bool {
  opaque

  group.size > 0 and every at in 1..group.size {
    any earlier in 0..at { in_contact(group[earlier], group[at]) }
  }
}

// The group has every marked cube that touches it.
spec fn is_complete(marked: Grid<Bool>, group: [Point]) -> Bool {
  opaque

  every cube in group {
    every other: Point {
      if in_contact(cube, other) and is_filled(marked, other) { group.has(other) }
    }
  }
}

// Groups the marked cubes that touch by a face, an edge or a corner.
pub fn groups(take marked: Grid<Bool>) -> List<List<Point>> {
  claim every cube: Point {
    result.sum(group => group.count_of(cube)) == Int(is_filled(old marked, cube))
  }

  claim every group in result { is_connected(group) and is_complete(old marked, group) }

  var found = List<List<Point>>()
  for index in 0..marked.cells.size {
    invariant every cube: Point {
      found.sum(group => group.count_of(cube)) + Int(is_filled(marked, cube))
        == Int(is_filled(old marked, cube))
    }

    invariant every cube: Point {
      if is_filled(marked, cube) { index_in(marked.size, cube) >= index }
    }

    // Whole groups are taken, so a later one can't touch an earlier one.
    invariant is_untouched(old marked, marked)

    if marked.cells[index] {
      spec before = marked
      group = remove_group(edit marked, marked.point(index))
      proof whole_group_goes(old marked, before, marked, group)
      found.push(group)
    }
  }

  found
}

// No cube that's still marked touches one that has been taken.
spec fn is_untouched(all: Grid<Bool>, left: Grid<Bool>) -> Bool {
  opaque

  every cube: Point {
    every other: Point {
      if is_filled(left, cube) and in_contact(cube, other) and is_filled(all, other) {
        is_filled(left, other)
      }
    }
  }
}

proof fn whole_group_goes(all: Grid<Bool>, before: Grid<Bool>, after: Grid<Bool>, group: [Point]) {
  require is_untouched(all, before), is_complete(before, group)
  require every cube: Point {
    group.count_of(cube) + Int(is_filled(after, cube)) == Int(is_filled(before, cube))
  }

  claim is_complete(all, group) and is_untouched(all, after)

  prove every cube: Point {
    group.has(cube) == (is_filled(before, cube) and not is_filled(after, cube))
  }
}

fn remove_group(edit marked: Grid<Bool>, first: Point) -> List<Point> {
  proved require is_filled(marked, first)
  claim marked.size == (old marked).size and not is_filled(marked, first)
  claim every cube: Point {
    result.count_of(cube) + Int(is_filled(marked, cube)) == Int(is_filled(old marked, cube))
  }

  claim is_connected(result) and is_complete(old marked, result)

  marked.set(first, false)
  var group: List<Point> = [first], visited = 0
  while visited < group.size {
    invariant marked.size == (old marked).size
      and not is_filled(marked, first)
      and is_connected(group)
      and 0 <= visited <= group.size

    invariant every at in 0..visited {
      every other: Point {
        if in_contact(group[at], other) { not is_filled(marked, other) }
      }
    }

    add_neighbors(edit marked, edit group, visited)
    visited += 1
  }

  group
}

// Moves the marked neighbors of one of a group's cubes into the group.
fn add_neighbors(edit marked: Grid<Bool>, edit group: List<Point>, at: Int) {
  proved require 0 <= at < group.size, is_connected(group), not is_filled(marked, group[at])
  claim marked.size == (old marked).size and (old group).is_prefix_of(group) and is_connected(group)
  claim every cube: Point {
    is_filled(marked, cube) == (is_filled(old marked, cube) and not in_contact(group[at], cube))
  }

  claim every cube: Point {
    group.count_of(cube) + Int(is_filled(marked, cube))
      == (old group).count_of(cube) + Int(is_filled(old marked, cube))
  }

  from = copy group[at]
  for n, step in neighbor_steps {
    invariant every cube: Point {
      is_filled(marked, cube)
        == (is_filled(old marked, cube)
          and not (in_contact(from, cube) and step_number(from, cube) < n))
    }

    next = from.plus(step)
    prove in_contact(from, next) and next != from and step_number(from, next) == n

    if marked.has(next) and marked.at(next) {
      marked.set(next, false)
      group.push(next)
    }
  }
}

// Where in `neighbor_steps` the step from a cube to its neighbor is.
spec fn step_number(from: Point, to: Point) -> Int {
  number = (to.x - from.x + 1) + 3 * (to.y - from.y + 1) + 9 * (to.z - from.z + 1)
  if number > 13 { number - 1 } else { number }
}

// An exact fraction of squared thicknesses, which is larger where the trouble is worse.
data Severity { above: u32, below: u32 }

fn Severity.exceeds(self, other: Severity) -> Bool {
  u64(@above) * u64(other.below) > u64(other.above) * u64(@below)
}

fn severity(trouble: Trouble, wall: Grid<u32>, cube: Point) -> Severity {
  match trouble {
    :heavy => Severity { above: wall.at(cube), below: 1 }
    :thin => Severity { above: 1, below: wall.at(cube) }
    :abrupt => Severity { above: thickest_nearby(wall, cube), below: wall.at(cube) }
  }
}

pub data Spot { trouble: Trouble, cubes: List<Point>, worst: Point }

// Of the cubes that are equally bad, the deepest and most central makes the most telling slices.
fn worst_cube(trouble: Trouble, measured: Measurement, cubes: [Point]) -> Point {
  claim cubes.has(result)

  severities = parallel.map(cubes, cube => severity(trouble, measured.wall, cube))
  var highest = severities[0]
  for candidate in severities {
    if candidate.exceeds(highest) { highest = candidate }
  }

  var tied = List<Point>()
  for at, cube in cubes {
    if not highest.exceeds(severities[at]) { tied.push(cube) }
  }

  middle = Bounds.around(tied).middle()
  tied.min_by(cube => (-Int(measured.depth.at(cube)), cube.squared_distance(middle)))
    else panic("the worst cube ties with itself")
}

// Each cube that has this trouble is listed once, in one spot, and no other cube is listed. A spot
// is connected, and no cube with its trouble touches it from outside.
pub spec fn are_spots_of(trouble: Trouble, wall: Grid<u32>, limits: Limits, found: [Spot]) -> Bool {
  (every cube: Point {
    found.sum(spot => spot.cubes.count_of(cube)) == Int(trouble.applies(cube, wall, limits))
  }) and every spot in found { is_spot(trouble, wall, limits, spot) }
}

pub spec fn is_spot(trouble: Trouble, wall: Grid<u32>, limits: Limits, spot: Spot) -> Bool {
  opaque

  spot.trouble == trouble
    and spot.cubes.has(spot.worst)
    and is_connected(spot.cubes)
    and every cube in spot.cubes {
      every other: Point {
        if in_contact(cube, other) and trouble.applies(other, wall, limits) {
          spot.cubes.has(other)
        }
      }
    }
}

// Returns the spots that have this kind of trouble, the worst first and then the largest.
pub fn find(trouble: Trouble, measured: Measurement, limits: Limits) -> List<Spot> {
  claim are_spots_of(trouble, measured.wall, limits, result)

  var found = List<Spot>()
  grouped = groups(trouble.cubes(measured.wall, limits))
  spec all = grouped
  for at, cubes in take grouped {
    invariant every cube: Point {
      found.sum(spot => spot.cubes.count_of(cube)) == all[..at].sum(group => group.count_of(cube))
    }

    invariant every spot in found { is_spot(trouble, measured.wall, limits, spot) }

    worst = worst_cube(trouble, measured, cubes)
    found.push(Spot { trouble, cubes, worst })
  }

  found.sort_by_int(spot => -spot.cubes.size)
  found.sort_with((a, b) => {
    severity(trouble, measured.wall, a.worst).exceeds(severity(trouble, measured.wall, b.worst))
  })

  found
}
