// Decides which cubes break the limits.
import ./grid { Grid, Point, face_steps }
import ./limits { Limits }

pub type Trouble = heavy | thin | abrupt

pub fn Trouble.is_at(self, cube: Point, wall: Grid<u32>, limits: Limits) -> Bool {
  own = wall.at(cube)
  if own == 0 { return false }
  match self {
    :heavy => limits.is_heavy(own)
    :thin => limits.is_thin(own)
    :abrupt => limits.is_abrupt(own, thickest_nearby(wall, cube))
  }
}

// Marks the cubes that have this kind of trouble.
pub fn Trouble.cubes(self, wall: Grid<u32>, limits: Limits) -> Grid<Bool> {
  thickest = wall.cells.max() else panic("a part has at least one cell")
  Grid.of(wall.size, cube => {
    // Trying the whole part's thickest wall first spares the cubes with the longest searches.
    own = wall.at(cube)
    if self is :abrupt and own > 0 and not limits.is_abrupt(own, thickest) { return false }
    @is_at(cube, wall, limits)
  })
}

// Looks through the plastic along each axis, for as far as the cube's own wall is thick. Looking
// only at the next cube would miss a step in a finely built part, since the balls bulge into the
// thinner wall and spread the change over several cubes.
pub fn thickest_nearby(wall: Grid<u32>, cube: Point) -> u32 {
  reach = Int(wall.at(cube)).isqrt()
  var thickest = wall.at(cube)
  for step in face_steps {
    var other = cube
    for _ in 0..reach {
      other = other.plus(step)
      if not wall.has(other) or wall.at(other) == 0 { break }
      thickest = max(thickest, wall.at(other))
    }
  }

  thickest
}
