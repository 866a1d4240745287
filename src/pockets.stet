// Shapes the pocket that a straight core, pushed in from one side, would leave in a lump. Nothing
// here promises that the walls around it are thick enough. That's decided by measuring again.
import ./distance { is_transformed, no_site_is_lower }
import ./grid {
  Axis, Bounds, Grid, Point, length_at, neighbor_steps, share_face, square, square_grows,
  steps_apart,
}
import ./limits { Limits }
import ./thickness { Measurement }

part proofs/pockets

pub table Side | axis: Axis | inward: Int {
  top          | :z         | -1
  bottom       | :z         | 1
  left         | :x         | 1
  right        | :x         | -1
  front        | :y         | -1
  back         | :y         | 1
}

// Moves `count` cubes away from this side, or toward it if `count` is negative.
pub fn Side.advance(self, cube: Point, count: Int) -> Point {
  @axis.moved(cube, @axis.of(cube) + count * @inward)
}

// How far a cube lies from this side. Only differences matter.
pub spec fn Side.level(self, cube: Point) -> Int {
  match self {
    :top => -cube.z
    :bottom => cube.z
    :left => cube.x
    :right => -cube.x
    :front => -cube.y
    :back => cube.y
  }
}

// `outer` is straight between the cube and this side.
pub spec fn Side.is_in_front(self, outer: Point, cube: Point) -> Bool {
  0 < @level(cube) - @level(outer) == steps_apart(outer, cube)
}

pub spec fn is_plastic(measured: Measurement, cube: Point) -> Bool {
  length_at(measured.wall, cube) > 0
}

// The next cube inward is plastic, and so are the four beside that one.
pub spec fn is_backed(measured: Measurement, side: Side, cube: Point) -> Bool {
  opaque

  every other: Point {
    if side.level(other) == side.level(cube) + 1 and steps_apart(cube, other) <= 2 {
      is_plastic(measured, other)
    }
  }
}

// Each cube is backed plastic, and all the plastic in front of it is in the pocket too.
pub spec fn is_pocket(measured: Measurement, side: Side, cubes: [Point]) -> Bool {
  opaque

  every cube in cubes {
    is_plastic(measured, cube) and is_backed(measured, side, cube) and every outer: Point {
      if side.is_in_front(outer, cube) and is_plastic(measured, outer) { cubes.has(outer) }
    }
  }
}

pub type Cutter {
  pub readonly measured: read Measurement,
  limits: Limits,
  pub readonly side: Side,
  // The squared distance between each cube and the nearest empty one in the same slice across the
  // pull. It has a border of empty cubes, so its points are one higher than the part's.
  sideways: Grid<u32>,
}
  claim shows_edges(@measured, @side, @sideways)

pub fn Cutter.new(measured: Measurement, limits: Limits, side: Side) -> Cutter {
  claim result.measured == measured and result.side == side

  wall = measured.wall
  var sideways = Grid.of(wall.size.map(n => n + 2), point => {
    if wall.is_plastic(point.map(n => n - 1)) { u32.max_value() } else { 0 }
  })

  (across, along) = side.axis.others()
  spec costs = sideways
  distance.transform(edit sideways, across)
  spec rows = sideways
  distance.transform(edit sideways, along)
  proof transforms_show_edges(measured, side, costs, across, rows, along, sideways)

  Cutter { measured, limits, side, sideways }
}

fn Cutter.is_heavy(self, cube: Point) -> Bool {
  @measured.wall.has(cube) and @limits.is_heavy(@measured.wall.at(cube))
}

fn Cutter.beside(self, cube: Point) -> Int { Int(@sideways.at(cube.map(n => n + 1))) }

// A core cube is heavy, and has `wall` cubes of plastic beside it and ahead of it.
fn Cutter.is_core(self, cube: Point, wall: Int) -> Bool {
  proved require wall > 0
  claim if result {
    is_plastic(@measured, cube) and is_backed(@measured, @side, cube)
  }

  if not @is_heavy(cube) { return false }
  for ahead in 0..=wall {
    invariant ahead <= 1 or is_backed(@measured, @side, cube)

    beside = @beside(@side.advance(cube, ahead))
    if (beside + ahead * ahead).isqrt() <= wall { return false }
    prove if ahead == 1 { is_backed(@measured, @side, cube) } by {
      prove beside > 1
      prove @sideways.has(bordered(@side.advance(cube, 1)))
    }
  }

  true
}

fn Cutter.core_from(self, first: Point, wall: Int) -> List<Point> {
  proved require wall > 0
  claim every cube in result {
    is_plastic(@measured, cube) and is_backed(@measured, @side, cube)
  }

  claim every cube: Point {
    result.has(cube) == is_in_run(@side, first, result.size, cube)
  }

  var core = List<Point>(), cube = first
  while @is_core(cube, wall) {
    invariant @side.level(cube) - @side.level(first) == steps_apart(first, cube) == core.size

    core.push(cube)
    cube = @side.advance(cube, 1)
  }

  core
}

// Returns the cubes between a core cube and the open air, or none if they mustn't be cut.
fn Cutter.way_out(self, core: Point) -> List<Point>? {
  proved require is_plastic(@measured, core)
  claim if result is some(cubes) {
    (every cube in cubes { is_backed(@measured, @side, cube) }) and every cube: Point {
      cubes.has(cube) == (@side.is_in_front(cube, core) and is_plastic(@measured, cube))
    }
  }

  depth = @measured.depth
  var way = List<Point>(), inner = core, outer = @side.advance(core, -1)
  while depth.is_plastic(outer) {
    invariant @side.is_in_front(outer, core)
      and @side.is_in_front(outer, inner)
      and share_face(outer, inner)
      and depth.has(inner)
    invariant every cube in way {
      is_backed(@measured, @side, cube) and is_plastic(@measured, cube)
    }

    invariant every cube: Point {
      way.has(cube) == (@side.is_in_front(cube, core) and @side.level(cube) > @side.level(outer))
    }

    // A way that gets no nearer to the surface runs up a rib or a side wall, and would erase it.
    if depth.at(outer) >= depth.at(inner) { return none }

    // Another heavy stretch has its own pocket.
    if @is_heavy(outer) and not @is_heavy(inner) { return none }
    proof deep_cube_backs(@measured, @side, outer, inner)
    way.push(outer)
    (inner, outer) = (outer, @side.advance(outer, -1))
  }

  while depth.has(outer) {
    invariant @side.is_in_front(outer, core)
    invariant every cube: Point {
      way.has(cube)
        == (@side.is_in_front(cube, core)
          and @side.level(cube) > @side.level(outer)
          and is_plastic(@measured, cube))
    }

    if depth.at(outer) > 0 { return none }  // Another wall stands in front.
    outer = @side.advance(outer, -1)
  }

  way
}

// Returns the cubes to remove from a lump so as to leave walls of `wall` cubes. There may be none.
pub fn Cutter.pocket(self, lump: [Point], wall: Int) -> List<Point> {
  proved require wall > 0
  claim is_pocket(@measured, @side, result)
  claim every cube in result { result.count_of(cube) == 1 }

  // The way out of a deeper stretch of core can run through a shallower one.
  var pocket = Set<Point>()
  for first in lump {
    invariant is_pocket(@measured, @side, pocket.keys())

    if not @is_core(first, wall) or @is_core(@side.advance(first, -1), wall) { continue }
    core = @core_from(first, wall)

    // Cubes that are heavy only as the lump's corners would flare the mouth into sound walls.
    if not core.any(cube => @limits.is_heavy(@measured.ball.at(cube))) { continue }
    way = @way_out(first) else continue
    spec before = pocket.keys()
    pocket.extend(way)
    pocket.extend(core)
    proof line_joins_pocket(@measured, @side, first, way, core, before, pocket.keys())
  }

  pocket.into_list()
}

// Names the straight line that a core follows to this cube.
fn Side.line(self, cube: Point) -> Point { @axis.moved(cube, 0) }

fn Side.reach(self, cube: Point) -> Int { @axis.of(cube) * @inward }

// The last cube of plastic on the way out from this one.
fn Cutter.surface_over(self, cube: Point) -> Point {
  var last = cube, outer = @side.advance(cube, -1)
  while @measured.wall.is_plastic(outer) { (last, outer) = (outer, @side.advance(outer, -1)) }

  last
}

// Whether this cube would be cored, but for its way out.
fn Cutter.is_blocked(self, cube: Point, wall: Int) -> Bool {
  proved require wall > 0

  if not @is_core(cube, wall) { return false }
  var first = cube
  while @is_core(@side.advance(first, -1), wall) { first = @side.advance(first, -1) }
  @way_out(first) is none
}

// The ways out that are just inside a step run up its side, as those under a rib do. If the step is
// low, those farther in don't, and the pocket leaves a fin. Given a cube of a thin wall and the
// removed one beside it, this returns the level of the step's top, if they're under one.
pub fn Cutter.step_over(self, removed: Point, fin: Point, wall: Int) -> Int? {
  proved require wall > 0

  top = @surface_over(removed)
  is_near_step = @beside(@side.advance(top, 1)).isqrt() <= wall
  is_under_rib = @side.reach(@surface_over(fin)) < @side.reach(top)
  if is_near_step and not is_under_rib and @is_blocked(fin, wall) { @side.reach(top) } else { none }
}

// Whether a cube has `wall` cubes of plastic all round it in its layer, from corner to corner.
fn Cutter.has_full_wall(self, cube: Point, wall: Int) -> Bool {
  neighbor_steps.all(step => @side.axis.of(step) != 0 or @beside(cube.plus(step)).isqrt() >= wall)
}

// Takes whole lines out of a pocket, so as to leave a full wall under the steps whose tops are at
// these levels.
pub fn Cutter.clear_of_steps(self, pocket: [Point], tops: Set<Int>, wall: Int) -> List<Point> {
  proved require is_pocket(@measured, @side, pocket)
  claim is_pocket(@measured, @side, result)
  claim every cube: Point { result.count_of(cube) <= pocket.count_of(cube) }

  var walled = Set<Point>()
  for cube in pocket {
    if tops.has(@side.reach(cube)) and not @has_full_wall(@side.advance(cube, 1), wall) {
      walled.add(@side.line(cube))
    }
  }

  pocket.filter(cube => not walled.has(@side.line(cube)))
}

pub spec fn is_kept(keep: [Bounds], cube: Point) -> Bool {
  any box in keep {
    box.low.x <= cube.x <= box.high.x
      and box.low.y <= cube.y <= box.high.y
      and box.low.z <= cube.z <= box.high.z
  }
}

// The cube is kept, or a kept cube of the pocket is in front of it.
pub spec fn is_shielded(pocket: [Point], side: Side, keep: [Bounds], cube: Point) -> Bool {
  any outer in pocket {
    is_kept(keep, outer) and (outer == cube or side.is_in_front(outer, cube))
  }
}

// What's left of a pocket to remove, and what's taken out of it.
pub data Trimmed { cubes: List<Point>, spared: List<Point> }

// Takes the cubes that are in the boxes out of a pocket. A core can't get past one, so those behind
// it come out too. The air in a box stops nothing, since a pocket has only plastic.
pub fn trim(pocket: [Point], side: Side, keep: [Bounds]) -> Trimmed {
  claim every cube: Point {
    result.cubes.has(cube) == (pocket.has(cube) and not is_shielded(pocket, side, keep, cube))
  }

  claim every cube: Point {
    result.cubes.count_of(cube) + result.spared.count_of(cube) == pocket.count_of(cube)
  }

  claim if keep.is_empty() { result.cubes == pocket and result.spared.is_empty() }

  // How far the core gets along each line that has a kept cube.
  var stops = Map<Point, Int>()
  for at, cube in pocket {
    invariant every other: Point {
      is_past_stop(stops, side, other) == is_shielded(pocket[..at], side, keep, other)
    }

    if not keep.any(box => box.has(cube)) { continue }
    edit stop = stops.get_or_insert(side.line(cube), side.reach(cube))
    stop = min(stop, side.reach(cube))
  }

  Trimmed {
    cubes: pocket.filter(cube => not is_stopped(stops, side, cube)),
    spared: pocket.filter(cube => is_stopped(stops, side, cube)),
  }
}

fn is_stopped(stops: Map<Point, Int>, side: Side, cube: Point) -> Bool {
  claim result == is_past_stop(stops, side, cube)

  stops.get(side.line(cube)) is some(stop) and side.reach(cube) >= stop
}
