// Proposes a hollow for each heavy lump, measures the part again, and withdraws those that do harm.
import ./distance
import ./grid { Axis, Grid, Point }
import ./limits { Limits }
import ./pockets { Cutter, Side }
import ./survey { Survey }
import ./thickness { Measurement, measure }

// A cube that a hollow left too thin, and its squared thickness.
pub data Harm { cube: Point, wall: u32 }

// `kept` is how many cubes of plastic the pocket was shaped to leave around it.
pub data Proposal { kept: Int, cubes: List<Point> }
pub data Withdrawal { kept: Int, cube_count: Int, harm: Harm }

// What was tried for one lump, and the proposal that still stands.
pub data Hollow { withdrawn: List<Withdrawal> = [], standing: Proposal? }

pub data Plan {
  hollows: List<Hollow>,  // one for each heavy lump, in the survey's order
  solid: Grid<Bool>,      // the part without the standing proposals' cubes
  measured: Measurement,  // of `solid`
}

// Starts with pockets that leave `kept` cubes around them. One that's withdrawn is tried again with
// a cube more, until it has been tried with a wall above the maximum.
pub fn plan(survey: Survey, side: Side, kept: Int) -> Plan {
  // The measurement is of the very part that's returned.
  claim result.measured == measure(result.solid)

  // Every cube that's left either meets the minimum, or is no thinner than it was.
  claim every index, after in result.measured.wall.cells {
    after == 0 or not survey.limits.is_thin(after) or after >= survey.measured.wall.cells[index]
  }

  (before, limits, lumps) = (survey.measured.wall, survey.limits, survey.spots(:heavy))
  cutter = Cutter(survey.measured, limits, side)
  var hollows = lumps.map(lump => Hollow { standing: propose(cutter, lump.cubes, kept) })
  loop {
    owners = owners_of(hollows, before.size)
    solid = Grid.of(before.size, cube => before.at(cube) > 0 and owners.at(cube) is none)
    measured = measure(solid)
    harmed = newly_thin(before.cells, measured.wall.cells, limits)
    if harmed.is_empty() { return Plan { hollows, solid, measured } }

    for number, harm in worst_harms(harmed, measured.wall, owners) {
      edit hollow = hollows[number]
      failed = hollow.standing.take() else panic("only a standing proposal owns cubes")
      hollow.withdrawn.push(Withdrawal { kept: failed.kept, cube_count: failed.cubes.size, harm })
      if not limits.is_heavy(u32(failed.kept * failed.kept)) {
        hollow.standing = propose(cutter, lumps[number].cubes, failed.kept + 1)
      }
    }
  }
}

fn propose(cutter: Cutter, lump: [Point], kept: Int) -> Proposal? {
  cubes = cutter.pocket(lump, kept)
  if cubes.is_empty() { none } else { Proposal { kept, cubes } }
}

// For each cube, the number of the hollow that removes it.
fn owners_of(hollows: [Hollow], size: Point) -> Grid<u32?> {
  var owners: Grid<u32?> = Grid.of(size, _ => none)
  for number, hollow in hollows {
    proposal = hollow.standing else continue
    for cube in proposal.cubes { owners.cells[owners.index(cube)] = u32(number) }
  }

  owners
}

// Returns the indexes of the cubes that are below the minimum, and thinner than they were.
fn newly_thin(before: [u32], after: [u32], limits: Limits) -> List<Int> {
  require before.size == after.size

  var found = List<Int>()
  for index, wall in after {
    if 0 < wall < before[index] and limits.is_thin(wall) { found.push(index) }
  }

  found
}

// Blames each harmed cube on the hollows that are nearest to it, and returns the thinnest for each.
fn worst_harms(harmed: [Int], wall: Grid<u32>, owners: Grid<u32?>) -> Map<Int, Harm> {
  var gaps = owners.map(owner => if owner is none { u32.max_value() } else { 0 })
  for axis in Axis.all { distance.transform(edit gaps, axis) }

  var worst = Map<Int, Harm>()
  for index in harmed {
    harm = Harm { cube: wall.point(index), wall: wall.cells[index] }
    each_on_sphere(harm.cube, Int(gaps.cells[index]), nearest => {
      if owners.has(nearest) and owners.at(nearest) is some(number) {
        edit known = worst.get_or_insert(Int(number), harm)
        if harm.wall < known.wall { known = harm }
      }
    })
  }

  if worst.is_empty() { panic("a cube only gets thinner if one near it was removed") }
  worst
}

fn each_on_sphere(center: Point, squared_radius: Int, visit: fn(Point)) {
  radius = squared_radius.isqrt()
  for x in -radius..=radius {
    for y in -radius..=radius {
      rest = squared_radius - x * x - y * y
      if rest < 0 { continue }
      z = rest.isqrt()
      if z * z != rest { continue }
      visit(center.plus(Point(x, y, z)))
      if z > 0 { visit(center.plus(Point(x, y, -z))) }
    }
  }
}
