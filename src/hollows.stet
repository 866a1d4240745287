// Proposes a hollow for each heavy lump, measures the part again, and withdraws those that do harm.
import ./grid { Bounds, Grid, Point, is_filled, length_at, share_face, steps_apart }
import ./harm { Harm, is_no_thinner, thinned_cubes, worst_by_hollow }
import ./hollowed { Hollowed }
import ./limits { Limits }
import ./pockets { Cutter, is_backed, is_plastic, is_pocket }
import ./sides { Side }
import ./survey { Survey }
import ./thickness { Measurement, measure }
import ./trimming { Trimmed, is_kept, trim }

part proofs/hollows

// `wall_cubes` is how many cubes of plastic the pocket was shaped to leave around it. `spared`
// is the part of that shape that stays, for the boxes to keep.
pub data Proposal { wall_cubes: Int, cubes: List<Point>, spared: List<Point> }
pub data Withdrawal { wall_cubes: Int, cube_count: Int, harm: Harm }

// What was tried for one lump, and the proposal that still stands.
pub data Hollow {
  withdrawn: List<Withdrawal> = [],
  standing: Proposal?,
  is_kept_solid: Bool,  // there was a first pocket, and the boxes to keep left nothing of it
}

pub data Plan {
  hollows: List<Hollow>,  // one for each heavy lump, in the survey's order
  solid: Grid<Bool>,      // the part without the standing proposals' cubes
  measured: Measurement,  // of `solid`
}

pub spec fn Hollow.removes(self, cube: Point) -> Bool {
  @standing is some(proposal) and proposal.cubes.has(cube)
}

// The part that was measured, less the standing proposals.
pub spec fn is_left_by(hollows: [Hollow], before: Measurement, solid: Grid<Bool>) -> Bool {
  opaque

  solid.size == before.wall.size and every cube: Point {
    is_filled(solid, cube)
      == (is_plastic(before, cube) and not any hollow in hollows { hollow.removes(cube) })
  }
}

// Every cube that's left either meets the minimum, or is no thinner than it was.
pub spec fn has_no_new_thin_wall(
  old_walls: Grid<u32>,
  solid: Grid<Bool>,
  new_walls: Grid<u32>,
  limits: Limits,
) -> Bool {
  opaque

  every cube: Point {
    if is_filled(solid, cube) {
      wall_squared = length_at(new_walls, cube)
      wall_squared * limits.cube.units * limits.cube.units >= limits.min.units * limits.min.units
        or wall_squared >= length_at(old_walls, cube)
    }
  }
}

// Each cube that's proposed is plastic, is listed once, and has nothing left in front of it.
pub spec fn has_no_undercut(
  hollows: [Hollow],
  before: Measurement,
  side: Side,
  solid: Grid<Bool>,
) -> Bool {
  opaque

  every hollow in hollows {
    if hollow.standing is some(proposal) {
      every cube in proposal.cubes {
        is_plastic(before, cube) and proposal.cubes.count_of(cube) == 1 and every outer: Point {
          if side.is_in_front(outer, cube) { not is_filled(solid, outer) }
        }
      }
    }
  }
}

// Steps from face to face through the plastic.
pub spec fn is_path(before: Measurement, path: [Point]) -> Bool {
  (every cube in path { is_plastic(before, cube) })
    and every at in 1..path.size { share_face(path[at - 1], path[at]) }
}

// These cubes share no face with the rest of the part, so they could be lifted away from it.
pub spec fn is_loose(solid: Grid<Bool>, piece: Set<Point>) -> Bool {
  every cube: Point {
    every other: Point {
      if is_filled(solid, cube) and is_filled(solid, other) and share_face(cube, other) {
        piece.has(cube) == piece.has(other)
      }
    }
  }
}

// If two cubes that are left were joined before, no loose piece has one without the other.
pub spec fn breaks_nothing_off(before: Measurement, solid: Grid<Bool>) -> Bool {
  opaque

  every path: List<Point> {
    every piece: Set<Point> {
      if path.size > 0
          and is_path(before, path)
          and is_filled(solid, path[0])
          and is_filled(solid, path[path.size - 1])
          and is_loose(solid, piece) {
        piece.has(path[0]) == piece.has(path[path.size - 1])
      }
    }
  }
}

// Starts with pockets that leave `wall_cubes` cubes around them. One that would leave a fin under a
// step leaves a full wall there instead. One that's withdrawn is tried again with a cube more,
// until it has been tried with a wall above the maximum. No cube in the boxes of `keep` is removed.
pub fn plan(survey: Survey, side: Side, wall_cubes: Int, keep: [Bounds]) -> Plan {
  require wall_cubes > 0
  claim result.hollows.size == survey.spots(:heavy).size
  claim is_left_by(result.hollows, survey.measured, result.solid)
  claim every cube: Point {
    if is_kept(keep, cube) and is_plastic(survey.measured, cube) { is_filled(result.solid, cube) }
  }

  claim result.measured == measure(result.solid)
  claim has_no_new_thin_wall(
    survey.measured.wall, result.solid, result.measured.wall, survey.limits,
  )
  claim has_no_new_thin_wall(
    survey.measured.narrowest, result.solid, result.measured.narrowest, survey.limits,
  )
  spec part = Hollowed {
    original: survey.measured.wall,
    left: result.solid,
    side,
    limits: survey.limits,
  }

  claim part.thin_lips().is_empty()
  claim part.thin_ribs_and_webs().is_empty()
  claim part.thin_kept_ribs(spared_by(result.hollows)).is_empty()
  claim has_no_undercut(result.hollows, survey.measured, side, result.solid)
  claim breaks_nothing_off(survey.measured, result.solid)

  (before, limits, lumps) = (survey.measured, survey.limits, survey.spots(:heavy))
  cutter = Cutter(before, limits, side)
  var hollows = lumps.map(lump => first_hollow(cutter, lump.cubes, wall_cubes, keep))
  loop {
    // Whatever is withdrawn or reshaped, each proposal is still a pocket that a core could cut.
    invariant hollows.size == lumps.size and are_pockets(hollows, before, side, keep)

    cut = cut_without_fins(edit hollows, cutter, keep)
    after = measure(cut.solid)
    harms = cut.worst_harms(hollows, cutter, after)
    if harms.is_empty() {
      proof none_is_newly_thin(before.wall, cut.solid, after.wall, limits)

      // The same goes for the true widths of necks and low ribs.
      proof none_is_newly_thin(before.narrowest, cut.solid, after.narrowest, limits)
      proof pockets_are_open(hollows, before, side, keep, cut.solid)
      proof pockets_break_nothing(hollows, before, side, keep, cut.solid)
      return Plan { hollows, solid: take cut.solid, measured: after }
    }

    for number, harm in harms {
      hollows[number].withdraw(harm, cutter, lumps[number].cubes, keep)
    }
  }
}

// The part, with all the standing proposals cut out of it together.
type Cut {
  owners: Grid<u32?>,  // for each removed cube, the number of its hollow
  solid: Grid<Bool>,
  ribs_and_webs: List<Harm>,  // those below the minimum, which take too long to find twice
}

fn checks_on(solid: Grid<Bool>, cutter: Cutter) -> Hollowed {
  Hollowed { original: cutter.measured.wall, left: solid, side: cutter.side, limits: cutter.limits }
}

fn Cut.new(hollows: [Hollow], cutter: Cutter) -> Cut {
  proved require every hollow in hollows {
    every cube: Point {
      if hollow.removes(cube) { cutter.measured.wall.has(cube) }
    }
  }

  claim is_left_by(hollows, cutter.measured, result.solid)
  claim result.ribs_and_webs == checks_on(result.solid, cutter).thin_ribs_and_webs()

  owners = owners_of(hollows, cutter.measured.wall)
  solid = unowned(cutter.measured.wall, owners)
  ribs_and_webs = checks_on(solid, cutter).thin_ribs_and_webs()
  Cut { owners, solid, ribs_and_webs }
}

// Cuts the proposals, and reshapes those that leave a fin under a step until none does.
fn cut_without_fins(edit hollows: List<Hollow>, cutter: Cutter, keep: [Bounds]) -> Cut {
  proved require are_pockets(hollows, cutter.measured, cutter.side, keep)
  claim hollows.size == old hollows.size
  claim are_pockets(hollows, cutter.measured, cutter.side, keep)
  claim is_left_by(hollows, cutter.measured, result.solid)
  claim result.ribs_and_webs == checks_on(result.solid, cutter).thin_ribs_and_webs()

  loop {
    invariant hollows.size == old hollows.size
      and are_pockets(hollows, cutter.measured, cutter.side, keep)

    cut = Cut(hollows, cutter)
    var is_reshaped = false
    for number, thin in cut.ribs_and_webs.group_by(harm => harm.hollow(cut.owners)) {
      invariant is_reshaped or is_left_by(hollows, cutter.measured, cut.solid)

      if hollows[number].thicken_fins(thin, cutter, keep) { is_reshaped = true }
    }

    if not is_reshaped { return cut }
  }
}

// Makes every check, and returns the harm to report for each hollow that does any. `after` is the
// measurement of what's left.
fn Cut.worst_harms(self, hollows: [Hollow], cutter: Cutter, after: Measurement) -> Map<Int, Harm> {
  claim if result.is_empty() {
    thinned_cubes(cutter.measured, after, cutter.limits).is_empty()
      and checks_on(@solid, cutter).thin_lips().is_empty()
      and checks_on(@solid, cutter).thin_kept_ribs(spared_by(hollows)).is_empty()
      and @ribs_and_webs.is_empty()
  }

  checks = checks_on(@solid, cutter)
  thin_walls = checks.thin_lips() + checks.thin_kept_ribs(spared_by(hollows)) + @ribs_and_webs
  thinned = thinned_cubes(cutter.measured, after, cutter.limits)

  // A hollow that thins a cube is reported for that, even if it leaves a thinner lip, rib or web.
  var worst = worst_by_hollow(thin_walls, @owners)
  for number, harm in worst_by_hollow(thinned, @owners) { worst[number] = harm }
  worst
}

fn first_hollow(cutter: Cutter, lump: [Point], wall_cubes: Int, keep: [Bounds]) -> Hollow {
  proved require wall_cubes > 0
  claim is_pocket_or_none(result.standing, cutter.measured, cutter.side, keep)

  pocket = cutter.pocket(lump, wall_cubes)
  standing = propose(pocket, wall_cubes, cutter.side, keep)
  Hollow { is_kept_solid: standing is none and not pocket.is_empty(), standing }
}

fn Hollow.withdraw(edit self, harm: Harm, cutter: Cutter, lump: [Point], keep: [Bounds]) {
  proved require is_pocket_or_none(@standing, cutter.measured, cutter.side, keep)
  claim is_pocket_or_none(@standing, cutter.measured, cutter.side, keep)

  failed = @standing.take() else panic("only a standing proposal owns cubes")
  @withdrawn.push(Withdrawal { wall_cubes: failed.wall_cubes, cube_count: failed.cubes.size, harm })
  if not cutter.limits.is_heavy(u32(failed.wall_cubes * failed.wall_cubes)) {
    thicker = failed.wall_cubes + 1
    @standing = propose(cutter.pocket(lump, thicker), thicker, cutter.side, keep)
  }
}

// Makes a full wall of each of these thin ones that's a fin under a step. Returns false if none is.
fn Hollow.thicken_fins(edit self, thin: [Harm], cutter: Cutter, keep: [Bounds]) -> Bool {
  proved require is_pocket_or_none(@standing, cutter.measured, cutter.side, keep)
  claim is_pocket_or_none(@standing, cutter.measured, cutter.side, keep)
  claim result or @standing == old @standing

  edit proposal = @standing else panic("only a standing proposal owns cubes")
  tops = thin.filter_map(harm => cutter.step_over(harm.removed, harm.cube, proposal.wall_cubes))
  cubes = cutter.clear_of_steps(proposal.cubes, Set.of(tops), proposal.wall_cubes)
  if cubes.is_empty() or cubes.size == proposal.cubes.size { return false }
  proposal.cubes = cubes
  true
}

fn propose(pocket: [Point], wall_cubes: Int, side: Side, keep: [Bounds]) -> Proposal? {
  Trimmed { cubes, spared } = trim(pocket, side, keep)
  if cubes.is_empty() { none } else { Proposal { wall_cubes, cubes, spared } }
}

fn spared_by(hollows: [Hollow]) -> List<Point> {
  var cubes = List<Point>()
  for hollow in hollows {
    if hollow.standing is some(proposal) { cubes.extend(proposal.spared) }
  }

  cubes
}

// For each cube, the number of the hollow that removes it.
fn owners_of(hollows: [Hollow], original: Grid<u32>) -> Grid<u32?> {
  proved require every hollow in hollows {
    every cube: Point {
      if hollow.removes(cube) { original.has(cube) }
    }
  }

  claim result.size == original.size
  claim every cube: Point {
    is_owned(result, cube) == any hollow in hollows { hollow.removes(cube) }
  }

  var owners: Grid<u32?> = Grid.of(original.size, _ => none)
  for number, hollow in hollows {
    proposal = hollow.standing else continue
    spec earlier = owners
    for at, cube in proposal.cubes {
      invariant every other: Point {
        is_owned(owners, other) == (is_owned(earlier, other) or proposal.cubes[..at].has(other))
      }

      owners.set(cube, u32(number))
    }
  }

  owners
}

fn unowned(original: Grid<u32>, owners: Grid<u32?>) -> Grid<Bool> {
  proved require owners.size == original.size
  claim result.size == original.size
  claim every cube: Point {
    is_filled(result, cube) == (length_at(original, cube) > 0 and not is_owned(owners, cube))
  }

  Grid.of(original.size, cube => original.at(cube) > 0 and owners.at(cube) is none)
}
