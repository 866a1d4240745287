// Takes the cubes that `--keep` spares out of a pocket.
import ./grid { Bounds, Point }
import ./sides { Side }

pub spec fn is_kept(keep: [Bounds], cube: Point) -> Bool {
  any box in keep {
    box.low.x <= cube.x <= box.high.x
      and box.low.y <= cube.y <= box.high.y
      and box.low.z <= cube.z <= box.high.z
  }
}

// The cube is kept, or a kept cube of the pocket is in front of it.
pub spec fn is_shielded(pocket: [Point], side: Side, keep: [Bounds], cube: Point) -> Bool {
  any outer in pocket {
    is_kept(keep, outer) and (outer == cube or side.is_in_front(outer, cube))
  }
}

// What's left of a pocket to remove, and what's taken out of it.
pub data Trimmed { cubes: List<Point>, spared: List<Point> }

// Takes the cubes that are in the boxes out of a pocket. A core can't get past one, so those behind
// it come out too. The air in a box stops nothing, since a pocket has only plastic.
pub fn trim(pocket: [Point], side: Side, keep: [Bounds]) -> Trimmed {
  claim every cube: Point {
    result.cubes.has(cube) == (pocket.has(cube) and not is_shielded(pocket, side, keep, cube))
  }

  claim every cube: Point {
    result.cubes.count_of(cube) + result.spared.count_of(cube) == pocket.count_of(cube)
  }

  claim if keep.is_empty() { result.cubes == pocket and result.spared.is_empty() }

  // How far the core gets along each line that has a kept cube.
  var stops = Map<Point, Int>()
  for at, cube in pocket {
    invariant every other: Point {
      is_past_stop(stops, side, other) == is_shielded(pocket[..at], side, keep, other)
    }

    if not keep.any(box => box.has(cube)) { continue }
    edit stop = stops.get_or_insert(side.line(cube), side.reach(cube))
    stop = min(stop, side.reach(cube))
  }

  Trimmed {
    cubes: pocket.filter(cube => not is_stopped(stops, side, cube)),
    spared: pocket.filter(cube => is_stopped(stops, side, cube)),
  }
}

fn is_stopped(stops: Map<Point, Int>, side: Side, cube: Point) -> Bool {
  claim result == is_past_stop(stops, side, cube)

  stops.get(side.line(cube)) is some(stop) and side.reach(cube) >= stop
}

spec fn is_past_stop(stops: Map<Point, Int>, side: Side, cube: Point) -> Bool {
  stops.get(side.line(cube)) is some(stop) and side.level(cube) >= stop
}
