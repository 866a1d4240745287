// Why the part that's left when the pockets are cut keeps the rules.
part of hollows

spec fn is_owned(owners: Grid<u32?>, cube: Point) -> Bool { owners.get(cube) is some(some(_)) }

spec fn is_pocket_or_none(standing: Proposal?, before: Measurement, side: Side) -> Bool {
  proposal = standing else return true
  proposal.kept > 0
    and is_pocket(before, side, proposal.cubes)
    and every cube in proposal.cubes { proposal.cubes.count_of(cube) == 1 }
}

spec fn are_pockets(hollows: [Hollow], before: Measurement, side: Side) -> Bool {
  every hollow in hollows { is_pocket_or_none(hollow.standing, before, side) }
}

spec fn is_no_thinner(before: [u32], after: [u32], limits: Limits) -> Bool {
  before.size == after.size and every index, wall in after {
    wall == 0 or wall >= before[index] or not limits.is_thin(wall)
  }
}

proof fn none_is_newly_thin(
  before: Grid<u32>,
  solid: Grid<Bool>,
  after: Grid<u32>,
  limits: Limits,
) {
  require before.size == after.size, is_no_thinner(before.cells, after.cells, limits)
  require every cube: Point {
    if is_filled(solid, cube) { length_at(after, cube) > 0 }
  }

  claim has_no_new_thin_wall(before, solid, after, limits)
}

proof fn pockets_are_open(hollows: [Hollow], before: Measurement, side: Side, solid: Grid<Bool>) {
  require are_pockets(hollows, before, side), is_left_by(hollows, before, solid)
  claim has_no_undercut(hollows, before, side, solid)
}
