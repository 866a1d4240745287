import random
import ./grid { Axis }
import ./model

// A few cubes of a grid that belong to one of three hollows.
fn scattered_owners(seed: u64, size: Point) -> Grid<u32?> {
  var rng = random.new(seed)
  var owners: Grid<u32?> = Grid.of(size, _ => none)
  for _ in 0..=rng.below(8) {
    owners.cells[rng.below(owners.cells.size)] = u32(rng.below(3))
  }

  owners
}

// The hollows that are blamed if the cubes with these indexes get too thin.
fn blamed_for(thinned: [Int], owners: Grid<u32?>) -> Set<Int> {
  removed = Gaps(owners.size, cube => owners.at(cube) is not none)
  harms = blame_nearest(thinned, owners.map(_ => u32(1)), removed)
  Set.of(worst_by_hollow(harms, owners).keys())
}

test "a thin wall that gets thinner counts as new" {
  expect newly_thin([4, 4, 9, 16, 16], [4, 1, 8, 9, 0], Limits { min: 3, max: 9 }) == [1, 2]
}

test "a thin cube counts against the nearest hollows, and no other" (seed: u64) {
  owners = scattered_owners(seed, Point(7, 6, 5))
  cubes = model.all_cubes(owners.size)
  owned = cubes.filter(cube => owners.at(cube) is not none)
  for index, cube in cubes {
    least = owned.map(other => cube.squared_distance(other)).min()
    nearest = owned.filter(other => cube.squared_distance(other) == least)
    expect blamed_for([index], owners)
      == Set.of(nearest.filter_map(other => owners.at(other).map(number => Int(number))))
  }
}

test "finding the nearest hollows is quick, however far off they are along any axis" (
  seed: u64,
  axis: Axis,
) {
  owners = scattered_owners(seed, axis.moved(Point(1, 1, 1), 5000))
  thinned = List.filled_by(owners.cells.size, index => index)
  expect blamed_for(thinned, owners)
    == Set.of(owners.cells.filter_map(owner => owner.map(number => Int(number))))
}
