// Why the part that's left when the pockets are cut keeps the rules.
part of hollows

spec fn is_owned(owners: Grid<u32?>, cube: Point) -> Bool { owners.get(cube) is some(some(_)) }

spec fn is_pocket_or_none(
  standing: Proposal?,
  before: Measurement,
  side: Side,
  keep: [Bounds],
) -> Bool {
  proposal = standing else return true
  proposal.wall_cubes > 0
    and is_pocket(before, side, proposal.cubes)
    and every cube in proposal.cubes {
      proposal.cubes.count_of(cube) == 1 and not is_kept(keep, cube)
    }
}

spec fn are_pockets(hollows: [Hollow], before: Measurement, side: Side, keep: [Bounds]) -> Bool {
  every hollow in hollows { is_pocket_or_none(hollow.standing, before, side, keep) }
}

proof fn none_is_newly_thin(
  old_walls: Grid<u32>,
  solid: Grid<Bool>,
  new_walls: Grid<u32>,
  limits: Limits,
) {
  require old_walls.size == new_walls.size, is_no_thinner(old_walls.cells, new_walls.cells, limits)
  require every cube: Point {
    if is_filled(solid, cube) { length_at(new_walls, cube) > 0 }
  }

  claim has_no_new_thin_wall(old_walls, solid, new_walls, limits)
}

proof fn pockets_are_open(
  hollows: [Hollow],
  before: Measurement,
  side: Side,
  keep: [Bounds],
  solid: Grid<Bool>,
) {
  require are_pockets(hollows, before, side, keep), is_left_by(hollows, before, solid)
  claim has_no_undercut(hollows, before, side, solid)
}

// Nothing breaks off, because any path through the original can be pushed inward until it runs
// along the pockets' floors and walls.

spec fn is_removed(before: Measurement, solid: Grid<Bool>, cube: Point) -> Bool {
  is_plastic(before, cube) and not is_filled(solid, cube)
}

spec fn is_cored(before: Measurement, side: Side, solid: Grid<Bool>) -> Bool {
  every cube: Point {
    if is_removed(before, solid, cube) {
      is_backed(before, side, cube) and every outer: Point {
        if side.is_in_front(outer, cube) { not is_filled(solid, outer) }
      }
    }
  }
}

// The next cube inward.
spec fn behind(before: Measurement, side: Side, cube: Point) -> Point {
  opaque

  require is_plastic(before, cube)
  claim side.is_in_front(cube, result) and share_face(cube, result)

  side.axis.moved(cube, side.axis.of(cube) + side.inward)
}

// The first cube that's left, going inward from this one.
spec fn floor_of(before: Measurement, side: Side, solid: Grid<Bool>, cube: Point) -> Point {
  decreases (1 << 41) - side.level(cube)

  if is_removed(before, solid, cube) {
    floor_of(before, side, solid, behind(before, side, cube))
  } else {
    cube
  }
}

proof fn floors_are_joined(
  before: Measurement,
  side: Side,
  solid: Grid<Bool>,
  piece: Set<Point>,
  a: Point,
  b: Point,
) {
  require is_cored(before, side, solid), is_loose(solid, piece)
  require is_plastic(before, a), is_plastic(before, b), share_face(a, b)
  claim piece.has(floor_of(before, side, solid, a)) == piece.has(floor_of(before, side, solid, b))
  decreases (1 << 41) - side.level(a)

  spec (behind_a, behind_b) = (behind(before, side, a), behind(before, side, b))
  if side.level(a) != side.level(b) {
    prove behind_a == b or behind_b == a by { cases side }
  } else if is_removed(before, solid, a) or is_removed(before, solid, b) {
    prove share_face(behind_a, behind_b)
        and steps_apart(a, behind_b) == 2
        and steps_apart(b, behind_a) == 2 by {
      cases side
    }

    prove is_plastic(before, behind_a) and is_plastic(before, behind_b)
    prove if is_filled(solid, a) { is_filled(solid, behind_a) }
    prove if is_filled(solid, b) { is_filled(solid, behind_b) }
    floors_are_joined(before, side, solid, piece, behind_a, behind_b)
  }
}

proof fn ends_are_joined(
  before: Measurement,
  side: Side,
  solid: Grid<Bool>,
  piece: Set<Point>,
  path: [Point],
  at: Int,
) {
  require is_cored(before, side, solid),
    is_loose(solid, piece),
    is_path(before, path),
    0 <= at < path.size
  claim piece.has(floor_of(before, side, solid, path[0]))
    == piece.has(floor_of(before, side, solid, path[at]))

  if at > 0 {
    ends_are_joined(before, side, solid, piece, path, at - 1)
    floors_are_joined(before, side, solid, piece, path[at - 1], path[at])
  }
}

proof fn pockets_break_nothing(
  hollows: [Hollow],
  before: Measurement,
  side: Side,
  keep: [Bounds],
  solid: Grid<Bool>,
) {
  require are_pockets(hollows, before, side, keep), is_left_by(hollows, before, solid)
  claim breaks_nothing_off(before, solid)

  prove is_cored(before, side, solid)
  prove every path: List<Point> {
    every piece: Set<Point> {
      if path.size > 0
          and is_path(before, path)
          and is_filled(solid, path[0])
          and is_filled(solid, path[path.size - 1])
          and is_loose(solid, piece) {
        piece.has(path[0]) == piece.has(path[path.size - 1])
      }
    }
  } by {
    ends_are_joined(before, side, solid, piece, path, path.size - 1)
  }
}
