// Finds the bumps and ridges that stand only one cube proud of a wall.
//
// A feature is a group of touching cubes whose blocks are no larger than some width, with larger
// blocks all around it. Those are its wall. It's a bump if it just lies on that wall, so that
// shaving it off would neither part the plastic nor open a hole.
import ./blocks
import ./grid { Grid, Point, face_steps, neighbor_steps }

type Blocks { sides: Grid<u32> }

// Air has a side of 0, within the grid and beyond it.
fn Blocks.side(self, cube: Point) -> u32 {
  if @sides.has(cube) { @sides.at(cube) } else { 0 }
}

fn Blocks.around(self, cube: Point, is_wanted: fn(u32) -> Bool) -> List<Point> {
  var found = List<Point>()
  for step in neighbor_steps {
    if is_wanted(@side(cube.plus(step))) { found.push(cube.plus(step)) }
  }

  found
}

// Whether a cube of a feature is on the surface and touches one patch of wall, which its neighbors
// in the feature touch too. That's not so in a taller rib, a hinge or a neck.
fn Blocks.lies_on_wall(self, cube: Point, width: u32) -> Bool {
  if neighbor_steps.all(step => @side(cube.plus(step)) > 0) { return false }
  patch = @around(cube, side => side > width)
  if patch.is_empty() { return false }

  // Where a ridge turns an outside corner, a cube has no face on the wall, but isn't loose.
  lies_flat = patch.any(under => cube.squared_distance(under) == 1)
  if not lies_flat and not is_one_piece(Set.of(@around(cube, side => side > 0) + [cube])) {
    return false
  }

  for other in @around(cube, side => 0 < side <= width) {
    if touches_any(other, patch) { continue }

    // Where it turns an inside corner, a neighbor lies on wall that adjoins the patch.
    turns = lies_flat and @around(other, side => side > width).any(next => touches_any(next, patch))
    if not turns { return false }
  }

  is_one_piece(Set.of(patch)) or @only_grazes(cube, patch, width)
}

// Whether the cube's faces lie on one piece of the patch, and the other pieces are more of the same
// wall, joined to it within two cubes. That's so where a ridge passes the edge of a pad in an
// inside corner. Shaving it off then parts nothing.
fn Blocks.only_grazes(self, cube: Point, patch: [Point], width: u32) -> Bool {
  faced = patch.filter(under => cube.squared_distance(under) == 1)
  first = faced.first() else return false
  if not piece_with(first, Set.of(patch)).has_all(Set.of(faced)) { return false }
  nearby = neighbor_steps.flat_map(step => @around(cube.plus(step), side => side > width))
  piece_with(first, Set.of(nearby)).has_all(Set.of(patch))
}

fn touches_any(cube: Point, others: [Point]) -> Bool {
  others.any(other => cube.squared_distance(other) <= 3)
}

// Returns the cubes that are joined to `first`, face to face.
fn piece_with(first: Point, take cubes: Set<Point>) -> Set<Point> {
  var piece = Set<Point>(), pending: List<Point> = [first]
  while pending.pop() is some(cube) {
    if not cubes.swap_remove(cube) { continue }
    piece.add(cube)
    for step in face_steps { pending.push(cube.plus(step)) }
  }

  piece
}

fn is_one_piece(take cubes: Set<Point>) -> Bool {
  require cubes.size > 0

  (first, count) = (copy cubes.key_at(0), cubes.size)
  piece_with(first, cubes).size == count
}

// Returns the feature that's as wide as this cube's block, unless it's no bump or has been tried.
fn Blocks.bump_at(self, first: Point, edit tried: Set<(Point, u32)>) -> Set<Point>? {
  width = @side(first)
  var feature = Set.of([first]), air = Set<Point>(), visited = 0
  while visited < feature.size {
    cube = copy feature.key_at(visited)
    if not tried.add((cube, width)) or not @lies_on_wall(cube, width) { return none }
    feature.extend(@around(cube, side => 0 < side <= width))
    air.extend(@around(cube, side => side == 0))
    visited += 1
  }

  // The floor of a hole keeps the air above it from the air below.
  if is_one_piece(air) { feature } else { none }
}

// Returns the cubes of all the bumps.
pub fn find(solid: Grid<Bool>) -> Set<Point> {
  part = Blocks { sides: blocks.largest_including(solid) }
  may_start =
    Grid.of(solid.size, cube => solid.at(cube) and part.lies_on_wall(cube, part.side(cube)))
  var found = Set<Point>(), tried = Set<(Point, u32)>()
  for index, starts in may_start.cells {
    if starts and part.bump_at(solid.point(index), edit tried) is some(bump) { found.add_all(bump) }
  }

  found
}
