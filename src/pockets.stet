// Shapes the pocket that a straight core, pushed in from one side, would leave in a lump. Nothing
// here promises that the walls around it are thick enough. That's decided by measuring again.
import ./distance { is_transformed, no_site_is_lower }
import ./grid {
  Axis, Grid, Point, length_at, neighbor_steps, share_face, square, square_grows, steps_apart,
}
import ./limits { Limits }
import ./sides { Side }
import ./thickness { Measurement }

part pockets/steps, proofs/pockets

pub spec fn is_plastic(measured: Measurement, cube: Point) -> Bool {
  length_at(measured.wall, cube) > 0
}

// The next cube inward is plastic, and so are the four beside that one.
pub spec fn is_backed(measured: Measurement, side: Side, cube: Point) -> Bool {
  opaque

  every other: Point {
    if side.level(other) == side.level(cube) + 1 and steps_apart(cube, other) <= 2 {
      is_plastic(measured, other)
    }
  }
}

// Each cube is backed plastic, and all the plastic in front of it is in the pocket too.
pub spec fn is_pocket(measured: Measurement, side: Side, cubes: [Point]) -> Bool {
  opaque

  every cube in cubes {
    is_plastic(measured, cube) and is_backed(measured, side, cube) and every outer: Point {
      if side.is_in_front(outer, cube) and is_plastic(measured, outer) { cubes.has(outer) }
    }
  }
}

pub type Cutter {
  pub readonly measured: read Measurement,
  pub readonly limits: Limits,
  pub readonly side: Side,
  // The squared distance between each cube and the nearest empty one in the same slice across the
  // pull. It has a border of empty cubes, so its points are one higher than the part's.
  sideways: Grid<u32>,
}
  claim shows_edges(@measured, @side, @sideways)

pub fn Cutter.new(measured: Measurement, limits: Limits, side: Side) -> Cutter {
  claim result.measured == measured and result.limits == limits and result.side == side

  var sideways = Grid.of(measured.wall.size.map(n => n + 2), point => {
    if measured.wall.is_plastic(point.map(n => n - 1)) { u32.max_value() } else { 0 }
  })

  (across, along) = side.axis.others()
  spec costs = sideways
  distance.transform(edit sideways, across)
  spec rows = sideways
  distance.transform(edit sideways, along)
  proof transforms_show_edges(measured, side, costs, across, rows, along, sideways)

  Cutter { measured, limits, side, sideways }
}

fn Cutter.is_heavy(self, cube: Point) -> Bool {
  @measured.wall.has(cube) and @limits.is_heavy(@measured.wall.at(cube))
}

fn Cutter.beside(self, cube: Point) -> Int { Int(@sideways.at(cube.map(n => n + 1))) }

// A core cube is heavy, and has `wall_cubes` of plastic beside it and ahead of it.
fn Cutter.is_core(self, cube: Point, wall_cubes: Int) -> Bool {
  proved require wall_cubes > 0
  claim if result {
    is_plastic(@measured, cube) and is_backed(@measured, @side, cube)
  }

  if not @is_heavy(cube) { return false }
  for ahead in 0..=wall_cubes {
    invariant ahead <= 1 or is_backed(@measured, @side, cube)

    beside = @beside(@side.advance(cube, ahead))
    if (beside + ahead * ahead).isqrt() <= wall_cubes { return false }
    prove if ahead == 1 { is_backed(@measured, @side, cube) } by {
      prove beside > 1
      prove @sideways.has(bordered(@side.advance(cube, 1)))
    }
  }

  true
}

fn Cutter.core_from(self, first: Point, wall_cubes: Int) -> List<Point> {
  proved require wall_cubes > 0
  claim every cube in result {
    is_plastic(@measured, cube) and is_backed(@measured, @side, cube)
  }

  claim every cube: Point {
    result.has(cube) == is_in_run(@side, first, result.size, cube)
  }

  var core = List<Point>(), cube = first
  while @is_core(cube, wall_cubes) {
    invariant @side.level(cube) - @side.level(first) == steps_apart(first, cube) == core.size

    core.push(cube)
    cube = @side.advance(cube, 1)
  }

  core
}

// Returns the cubes between a core cube and the open air, or none if they mustn't be cut.
fn Cutter.way_out(self, core: Point) -> List<Point>? {
  proved require is_plastic(@measured, core)
  claim if result is some(cubes) {
    (every cube in cubes { is_backed(@measured, @side, cube) }) and every cube: Point {
      cubes.has(cube) == (@side.is_in_front(cube, core) and is_plastic(@measured, cube))
    }
  }

  depth = @measured.depth
  var way = List<Point>(), inner = core, outer = @side.advance(core, -1)
  while depth.is_plastic(outer) {
    invariant @side.is_in_front(outer, core)
      and @side.is_in_front(outer, inner)
      and share_face(outer, inner)
      and depth.has(inner)
    invariant every cube in way {
      is_backed(@measured, @side, cube) and is_plastic(@measured, cube)
    }

    invariant every cube: Point {
      way.has(cube) == (@side.is_in_front(cube, core) and @side.level(cube) > @side.level(outer))
    }

    // A way that gets no nearer to the surface runs up a rib or a side wall, and would erase it.
    if depth.at(outer) >= depth.at(inner) { return none }

    // Another heavy stretch has its own pocket.
    if @is_heavy(outer) and not @is_heavy(inner) { return none }
    proof deep_cube_backs(@measured, @side, outer, inner)
    way.push(outer)
    (inner, outer) = (outer, @side.advance(outer, -1))
  }

  while depth.has(outer) {
    invariant @side.is_in_front(outer, core)
    invariant every cube: Point {
      way.has(cube)
        == (@side.is_in_front(cube, core)
          and @side.level(cube) > @side.level(outer)
          and is_plastic(@measured, cube))
    }

    if depth.at(outer) > 0 { return none }  // Another wall stands in front.
    outer = @side.advance(outer, -1)
  }

  way
}

// Returns the cubes to remove from a lump so as to leave walls of `wall_cubes`. There may be none.
pub fn Cutter.pocket(self, lump: [Point], wall_cubes: Int) -> List<Point> {
  proved require wall_cubes > 0
  claim is_pocket(@measured, @side, result)
  claim every cube in result { result.count_of(cube) == 1 }

  // The way out of a deeper stretch of core can run through a shallower one.
  var pocket = Set<Point>()
  for first in lump {
    invariant is_pocket(@measured, @side, pocket.keys())

    if not @is_core(first, wall_cubes) or @is_core(@side.advance(first, -1), wall_cubes) {
      continue
    }

    core = @core_from(first, wall_cubes)

    // Cubes that are heavy only as the lump's corners would flare the mouth into sound walls.
    if not core.any(cube => @limits.is_heavy(@measured.ball.at(cube))) { continue }
    way = @way_out(first) else continue
    spec earlier = pocket.keys()
    pocket.extend(way)
    pocket.extend(core)
    proof line_joins_pocket(@measured, @side, first, way, core, earlier, pocket.keys())
  }

  pocket.into_list()
}
