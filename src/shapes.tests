// Parts for the tests to measure.
import random
import ./grid { Grid, Point }

pub fn shape(size: Point, is_filled: fn(Point) -> Bool) -> Grid<Bool> {
  var cells = List<Bool>()
  for z in 0..size.z {
    for y in 0..size.y {
      for x in 0..size.x { cells.push(is_filled(Point(x, y, z))) }
    }
  }

  Grid { size, cells }
}

pub fn block(x: Int, y: Int, z: Int) -> Grid<Bool> { shape(Point(x, y, z), _ => true) }

// A block with a few boxes and slanted faces cut away, so that it's thick in places and thin in
// others. Each side has from `shortest` to `longest` cubes.
pub fn carved(seed: u64, longest: Int, shortest: Int = 3) -> Grid<Bool> {
  var rng = random.new(seed)
  var solid = shape(Point(0, 0, 0).map(_ => longest - rng.below(longest - shortest + 1)), _ => true)
  for _ in 0..rng.below(6) {
    low = solid.size.map(side => rng.below(side + 1) - 1)
    reach = solid.size.map(side => 1 + rng.below(side))
    slope = Point(0, 0, 0).map(_ => rng.below(5) - 2)
    is_slanted = rng.below(4) == 0
    for index in 0..solid.cells.size {
      cube = solid.point(index)
      (x, y, z) = (cube.x - low.x, cube.y - low.y, cube.z - low.z)
      is_cut = if is_slanted {
        slope.x * x + slope.y * y + slope.z * z > longest
      } else {
        0 <= x < reach.x and 0 <= y < reach.y and 0 <= z < reach.z
      }

      if is_cut { solid.cells[index] = false }
    }
  }

  solid
}

// These two quarter turns, repeated, give all 24 ways to stand a part.
pub type Turn = about_x | about_z

pub fn turned<T: Plain>(grid: Grid<T>, turn: Turn) -> Grid<T> {
  size = grid.size
  match turn {
    :about_x =>
      Grid.of(Point(size.x, size.z, size.y), to => grid.at(Point(to.x, to.z, size.z - 1 - to.y)))
    :about_z =>
      Grid.of(Point(size.y, size.x, size.z), to => grid.at(Point(to.y, size.y - 1 - to.x, to.z)))
  }
}
