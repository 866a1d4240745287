// Finds the low ribs that are square to the grid, with two upright sides on one flat face.
//
// A wide, low rib's cubes get a whole cube deeper at each step down, as those in a square edge do.
// So they take the wall of the plate, and the rib is found by its shape instead.
import ./grid { Axis, Grid, Point }
import ./narrowing { Narrowing }

// One of the twelve ways that a rib can stand. Each field is a step from one cube to the next.
data Stance { across: Point, along: Point, up: Point }

const stances: List<Stance> = Axis.all.flat_map(axis => {
  (first, second) = axis.others()
  [axis.step(-1), axis.step(1)].flat_map(up => [
    Stance { across: first.step(1), along: second.step(1), up },
    Stance { across: second.step(1), along: first.step(1), up },
  ])
})

// The part, seen from a cube that may be at the foot of a rib's side. From there, x counts cubes
// across the rib, y along it and z up.
type View { solid: read Grid<Bool>, foot: Point, stance: Stance }

fn View.at(self, x: Int, y: Int, z: Int) -> Point {
  @foot
    .plus(@stance.across.map(n => n * x))
    .plus(@stance.along.map(n => n * y))
    .plus(@stance.up.map(n => n * z))
}

fn View.is_plastic(self, x: Int, y: Int, z: Int) -> Bool { @solid.is_plastic(@at(x, y, z)) }

// How many of the lowest two layers' cubes are plastic, for x from `first` to `last`.
fn View.filled(self, first: Int, last: Int, y: Int) -> Int {
  var count = 0
  for x in first..=last {
    count += Int(@is_plastic(x, y, 0)) + Int(@is_plastic(x, y, 1))
  }

  count
}

fn View.has_upright_sides(self, width: Int, y: Int) -> Bool {
  @filled(-1, -1, y) + @filled(width, width, y) == 0 and @filled(0, width - 1, y) == 2 * width
}

// The width of the plastic here, if it has a flat face on both sides. That has to reach two cubes
// out on one of them, or it could be a step on a curved or drafted wall.
fn View.width(self) -> Int? {
  if @is_plastic(-1, 0, 0) or not @is_plastic(-1, 0, -1) or not @is_plastic(0, 0, 1) { return none }
  var width = 1
  while @is_plastic(width, 0, 0) { width += 1 }
  is_on_face =
    @is_plastic(width, 0, -1) and (@is_plastic(-2, 0, -1) or @is_plastic(width + 1, 0, -1))
  if is_on_face and @has_upright_sides(width, 0) { width } else { none }
}

// Whether the sides run straight for as long as the rib is wide, as those of a round boss don't. A
// stub that stands out squarely from a wall may be shorter.
fn View.is_long_enough(self, width: Int) -> Bool {
  enough = max(width, 2)
  var before = -1, after = 1
  while after - before <= enough and @has_upright_sides(width, before) { before -= 1 }
  while after - before <= enough and @has_upright_sides(width, after) { after += 1 }
  length = after - before - 1
  ends = [before, after].map(y => @filled(-2, width + 1, y))
  length >= enough or (length >= 2 and ends.has(0) and ends.has(2 * (width + 4)))
}

// The highest cube in a column, unless the plastic spreads out beyond the rib's sides first.
fn View.top(self, x: Int, width: Int) -> Point? {
  var z = 2
  while @is_plastic(x, 0, z) {
    if @is_plastic(-1, 0, z) or @is_plastic(width, 0, z) { return none }
    z += 1
  }

  @at(x, 0, z - 1)
}

// The cubes in the middle of the rib's top that read thicker than it's wide.
fn View.hidden_rib(self, wall: Grid<u32>) -> Narrowing? {
  width = try @width()
  cubes = [(width - 1) / 2, width / 2]
    .filter_map(x => @top(x, width))
    .filter(cube => Int(wall.at(cube)) > width * width)
  if cubes.is_empty() or not @is_long_enough(width) { return none }
  Narrowing { width_squared: u32(width * width), cubes }
}

// Returns each slice of a rib that these walls hide, by the cubes in the middle of its top.
pub fn hidden(solid: Grid<Bool>, depth: Grid<u32>, wall: Grid<u32>) -> List<Narrowing> {
  is_foot = Grid.of(solid.size, foot => {
    depth.at(foot) == 1
      and stances.any(stance => View { solid, foot, stance }.hidden_rib(wall) is not none)
  })

  var found = List<Narrowing>()
  for index, has_rib in is_foot.cells {
    if not has_rib { continue }
    foot = solid.point(index)
    found.append(stances.filter_map(stance => View { solid, foot, stance }.hidden_rib(wall)))
  }

  found
}
