import random
import ./shapes { Turn, carved, shape, turned }
import ./thickness { measure }

fn touch(a: Point, b: Point) -> Bool { a.squared_distance(b) <= 3 }

test "each marked cube is in one group, with just the cubes that it's joined to" (seed: u64) {
  var rng = random.new(seed)
  marked = shape(Point(6, 5, 4), _ => rng.below(7) == 0)
  found = groups(marked)
  for index, is_marked in marked.cells {
    cube = marked.point(index)
    expect found.sum(group => group.count(member => member == cube)) == Int(is_marked)
  }

  for number, group in found {
    for at, cube in group {
      expect at == 0 or group[..at].any(other => touch(cube, other))
      for earlier in found[..number] { expect not earlier.any(other => touch(cube, other)) }
    }
  }
}

test "a group may wind through the whole of a larger grid" {
  // The rows at even y are joined at alternate ends, and the layers at even z are apart.
  marked = shape(Point(30, 21, 5), cube => {
    cube.z % 2 == 0 and (cube.y % 2 == 0 or cube.x == if cube.y % 4 == 1 { 29 } else { 0 })
  })

  expect groups(marked).map(group => group.size) == [340, 340, 340]
}

// The ratio of squared thicknesses, which is larger where the trouble is worse.
fn badness(trouble: Trouble, wall: Grid<u32>, cube: Point) -> F64 {
  own = F64(wall.at(cube))
  match trouble {
    :heavy => own
    :thin => 1.0 / own
    :abrupt => F64(thickest_nearby(wall, cube)) / own
  }
}

test "each spot names its worst cube, and they're listed worst and then largest first" (seed: u64) {
  measured = measure(carved(seed, 14, shortest: 8))
  for trouble in Trouble.all {
    var previous = (F64.infinity(), 0)
    for spot in find(trouble, measured, Limits { min: 3.5, max: 4, ratio: 1.2 }) {
      worst = badness(trouble, measured.wall, spot.worst)
      expect spot.cubes.all(cube => badness(trouble, measured.wall, cube) <= worst)
      expect worst < previous.0 or (worst == previous.0 and spot.cubes.size <= previous.1)
      previous = (worst, spot.cubes.size)
    }
  }
}

test "the heaviest lump comes first, and its worst cube is its center" {
  // Blocks of 5 and 7 cubes stand on a sheet.
  solid = shape(
    Point(16, 7, 7),
    cube => cube.z == 0 or cube.x >= 9 or max(cube.x, max(cube.y, cube.z)) < 5,
  )
  lumps = find(:heavy, measure(solid), Limits { min: 1, max: 4 })
  expect lumps.map(lump => lump.worst) == [Point(12, 3, 3), Point(2, 2, 2)]
}

test "the thinnest web and the sharpest change come first" {
  // A block has a fin of 2 cubes on its left, and a fin of 1 on its right.
  solid =
    shape(Point(17, 7, 7), cube => 5 <= cube.x < 12 or cube.z == 3 or (cube.z == 4 and cube.x < 5))
  found = find(each(Trouble.thin, Trouble.abrupt), measure(solid), Limits { min: 3, max: 9 })
  expect found.size == 2
  expect found[0].worst.x >= 12 and found[1].worst.x < 5
}

fn spot_sizes(trouble: Trouble, solid: Grid<Bool>) -> List<Int> {
  find(trouble, measure(solid), Limits { min: 2.5, max: 4, ratio: 1.5 })
    .map(spot => spot.cubes.size)
}

test "a quarter turn leaves the same spots in the same order" (
  seed: u64,
  turn: Turn,
  trouble: Trouble,
) {
  solid = carved(seed, 10)
  expect spot_sizes(trouble, turned(solid, turn)) == spot_sizes(trouble, solid)
}
