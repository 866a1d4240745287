// Parts for the tests to measure.
import random
import ./grid { Axis, Bounds, Grid, Point }

pub fn shape(size: Point, is_filled: fn(Point) -> Bool) -> Grid<Bool> {
  var cells = List<Bool>()
  for z in 0..size.z {
    for y in 0..size.y {
      for x in 0..size.x { cells.push(is_filled(Point(x, y, z))) }
    }
  }

  Grid { size, cells }
}

pub fn box(low: Point, high: Point) -> Bounds { Bounds { low, high } }

pub fn block(x: Int, y: Int, z: Int) -> Grid<Bool> { shape(Point(x, y, z), _ => true) }

// A block with a few boxes and slanted faces cut away, so that it's thick in places and thin in
// others. Each side has from `shortest` to `longest` cubes.
pub fn carved(seed: u64, longest: Int, shortest: Int = 3) -> Grid<Bool> {
  var rng = random.new(seed)
  var solid = shape(Point(0, 0, 0).map(_ => longest - rng.below(longest - shortest + 1)), _ => true)
  for _ in 0..rng.below(6) {
    low = solid.size.map(side => rng.below(side + 1) - 1)
    reach = solid.size.map(side => 1 + rng.below(side))
    slope = Point(0, 0, 0).map(_ => rng.below(5) - 2)
    is_slanted = rng.below(4) == 0
    for index in 0..solid.cells.size {
      cube = solid.point(index)
      (x, y, z) = (cube.x - low.x, cube.y - low.y, cube.z - low.z)
      is_cut = if is_slanted {
        slope.x * x + slope.y * y + slope.z * z > longest
      } else {
        0 <= x < reach.x and 0 <= y < reach.y and 0 <= z < reach.z
      }

      if is_cut { solid.cells[index] = false }
    }
  }

  solid
}

// A block of `core` cubes with bumps, ridges and collars of any width on it, all one cube proud.
pub fn roughened(seed: u64, core: Point) -> Grid<Bool> {
  var rng = random.new(seed)
  var boxes: List<Bounds> = [Bounds { low: Point(1, 1, 1), high: core }]
  for _ in 0..=rng.below(6) {
    root = core.map(side => 1 + rng.below(side))
    boxes.push(Bounds {
      low: root.map(n => n - [0, 1, 2, n][rng.below(4)]),
      high: root.combine(core, (n, side) => n + [0, 1, 2, side][rng.below(4)]),
    })
  }

  shape(core.map(side => side + 2), cube => boxes.any(box => box.has(cube)))
}

fn abut(a: Bounds, b: Bounds) -> Bool {
  nearest = a.nearest(b.low)
  nearest.squared_distance(b.nearest(nearest)) <= 1
}

// Three walls that meet in an inside corner, with a broad pad and some more bumps and ridges close
// to it, all one cube proud. Unless it `is_crowded`, the others are narrower than the walls are
// thick, and meet only at edges and corners. So none can bridge or plug a gap.
pub fn cornered(seed: u64, wall: Int, is_crowded: Bool = true) -> Grid<Bool> {
  var rng = random.new(seed)
  size = Point(0, 0, 0).map(_ => 2 * wall + 2)
  var boxes = List<Bounds>()
  for number in 0..2 + rng.below(4) {
    axis = Axis.all[rng.below(3)]
    low = size.map(_ => wall + rng.below(3))
    high = low.map(n => n + if number == 0 { wall } else { [0, 0, 1, wall][rng.below(4)] })
    box = Bounds { low: axis.moved(low, wall), high: axis.moved(high, wall) }
    is_broad = Axis.all.count(along => along.of(box.high) - along.of(box.low) + 1 >= wall) == 2
    if is_crowded or boxes.all(other => not is_broad and not abut(box, other)) { boxes.push(box) }
  }

  shape(size, cube => {
    min(cube.x, min(cube.y, cube.z)) < wall or boxes.any(box => box.has(cube))
  })
}

// Two blocks of at least `side` cubes, joined by a neck that's `width` cubes at its narrowest. The
// seed chooses its breadth, its length, which may be 0, and how far the blocks reach past it.
pub fn joined(seed: u64, side: Int, width: Int) -> Grid<Bool> {
  var rng = random.new(seed)
  (breadth, length) = (width + rng.below(side - width + 1), [0, 0, 1, 2][rng.below(4)])
  past = if length == 0 { 0 } else { rng.below(side - breadth + 1) }
  (y, z) = (side - breadth, side - width)
  shape(Point(2 * side + length, y + side, z + side), cube => {
    is_first = cube.x < side and max(cube.y, cube.z) < side + past
    is_second = cube.x >= side + length and cube.y >= y - past and cube.z >= z - past
    is_first or is_second or (y <= cube.y < side and z <= cube.z < side)
  })
}

// A round or square shaft along z, with a groove `length` cubes wide between two ends of `end`. The
// seed chooses the neck's outline, its angle, how far off center it is, and whether it's bored.
pub fn grooved(seed: u64, side: Int, end: Int, length: Int) -> Grid<Bool> {
  var rng = random.new(seed)
  (half, is_round, outline) = (F64(side) / 2.0, rng.below(2) == 0, rng.below(5))
  long = 1.5 + (half - 3.5) * rng.float()
  short = [long, 1.0 + (long - 1.0) * rng.float()][rng.below(2)]
  (angle, shift) = (F64(rng.below(2)) * 3.0 * rng.float(), F64(rng.below(2)) * rng.float())
  (bore, is_vee) = (if rng.below(5) == 0 { short / 3.0 } else { 0.0 }, rng.below(4) == 0)
  shape(Point(side, side, 2 * end + length), cube => {
    (x, y) = (F64(cube.x) + 0.5 - half, F64(cube.y) + 0.5 - half)
    from_center = x - shift * (half - long)
    u = from_center * angle.cos() + y * angle.sin()
    v = y * angle.cos() - from_center * angle.sin()
    beyond = max(0, max(end - cube.z, cube.z - (end + length - 1)))
    (a, b) = (long + 2.0 * F64(beyond), short + 2.0 * F64(beyond))
    is_in_outline = u * u + v * v < a * a and match outline {
      0 => (u / a).powi(2) + (v / b).powi(2) < 1.0
      1 => u.abs() / a + v.abs() / b < 1.0
      2 => min(u.abs(), v.abs()) < b / 2.0
      3 => u > -b / 2.0
      else => u.abs() < a * 0.7 and v.abs() < b * 0.7
    }

    is_in_shaft = (not is_round or x * x + y * y < half * half) and u * u + v * v >= bore * bore
    is_in_shaft and (is_in_outline or (beyond > 0 and not is_vee))
  })
}

// A block with a notch in its top, which is `depth` cubes deep. It usually runs out to the right
// and the front, but may be a slot or a hole.
pub fn with_wide_notch(seed: u64, depth: Int) -> Grid<Bool> {
  var rng = random.new(seed)
  size = Point(11 + rng.below(5), 10 + rng.below(4), depth + 4 + rng.below(5))
  low = Point(5 + rng.below(size.x - 5), 3 + rng.below(size.y - 3), size.z - depth)
  high = Point { ..low.map(n => n + [rng.below(3), 20, 20][rng.below(3)]), z: size.z }
  shape(size, cube => not Bounds { low, high }.has(cube))
}

// A block with a step, a slot or a pit anywhere in its top, which is `depth` cubes deep and at most
// three wide.
pub fn with_narrow_notch(seed: u64, depth: Int) -> Grid<Bool> {
  var rng = random.new(seed)
  size = Point(11 + rng.below(5), 11 + rng.below(4), depth + 6 + rng.below(4))
  low = size.map(side => [0, rng.below(4), rng.below(side)][rng.below(3)])
  high = Point(low.x + rng.below(3), low.y + [rng.below(3), rng.below(9), 20][rng.below(3)], size.z)
  notch = Bounds { low: Point { ..low, z: size.z - depth }, high }
  shape(size, cube => not notch.has(cube))
}

pub type Outline = straight | slanted | square | round

// A block whose top is `rise` higher on one side of an outline, or lower if that's negative. Both
// levels are wide enough for a pocket with walls of `wall`.
pub fn with_two_levels(seed: u64, outline: Outline, rise: Int, wall: Int) -> Grid<Bool> {
  var rng = random.new(seed)
  (side, radius) = (11 * wall + rng.below(2), 2 * wall + rng.below(wall))
  (slope, top) = (1 + rng.below(4), 2 * wall + 2 + rise.abs())
  shape(Point(side, side, top + max(rise, 0)), cube => {
    (x, y) = (cube.x - side / 2, cube.y - side / 2)
    is_inside = match outline {
      :straight => x < 0
      :slanted => 4 * x < slope * y
      :square => max(x.abs(), y.abs()) <= radius
      :round => x * x + y * y <= radius * radius
    }

    cube.z < top + if is_inside { rise } else { 0 }
  })
}

// A plate with grooves, cross holes and blind holes in its lowest layers. A pocket from the top
// with walls of `wall` has room to pass on either side of them.
pub fn undermined(seed: u64, wall: Int) -> Grid<Bool> {
  var rng = random.new(seed), cuts = List<Bounds>()
  size = Point(5 * wall + 6, 2 * wall + 2 + rng.below(6), wall + 5 + rng.below(3))
  for _ in 0..=rng.below(2) {
    low = Point(2 * wall + rng.below(wall), [0, wall][rng.below(2)], rng.below(2))
    reach = Point(rng.below(4), [size.y, rng.below(4)][rng.below(2)], rng.below(4))
    cuts.push(Bounds { low, high: low.plus(reach) })
  }

  shape(size, cube => not cuts.any(cut => cut.has(cube)))
}

// A plate with a few ribs, pads and walls on it, which may cross, overhang or stand on each other.
pub fn ribbed(seed: u64) -> Grid<Bool> {
  var rng = random.new(seed), boxes = List<Bounds>()
  for _ in 0..=rng.below(4) {
    low = Point(rng.below(7), rng.below(7), [0, 0, 0, 4][rng.below(4)])
    reach = Point(0, 0, 0).map(_ => [rng.below(5), 9][rng.below(4) / 3])
    boxes.push(Bounds { low, high: Point { ..low.plus(reach), z: 3 + rng.below(4) } })
  }

  shape(Point(9, 9, 7), cube => cube.z < 3 or boxes.any(box => box.has(cube)))
}

// A block with a few pits in it, and stray cubes up to two away from it.
pub fn speckled(seed: u64) -> Grid<Bool> {
  var rng = random.new(seed)
  rarity = 4 + rng.below(40)
  shape(Point(7, 7, 6), cube => (max(cube.x, max(cube.y, cube.z)) < 5) != (rng.below(rarity) == 0))
}

// A small part of any of those kinds.
pub fn assorted(seed: u64) -> Grid<Bool> {
  match seed % 3 {
    0 => carved(seed, 7)
    1 => roughened(seed, Point(5, 5, 4))
    else => speckled(seed)
  }
}

pub type Round = ball | boss | cup

// A smooth part whose thinnest wall is `wall` thick. The seed chooses its draft, its bore, and
// where its center falls among the cubes.
pub fn rounded(seed: u64, kind: Round, wall: Int) -> Grid<Bool> {
  var rng = random.new(seed)
  (draft, extra) = (rng.float() / 15.0, rng.float())
  bore = if kind is :cup { 2.0 + 3.0 * extra } else { 0.0 }
  radius = if kind is :cup { bore + F64(wall) } else { (F64(wall) + extra) / 2.0 }
  side = 2 * (radius.to_int() else panic("a radius is small")) + 7
  middle = [0; 3].map(_ => F64(side / 2) + [0.0, 0.5, rng.float()][rng.below(3)])
  shape(Point(side, side, wall + 7), cube => {
    (x, y, z) = (F64(cube.x) - middle[0], F64(cube.y) - middle[1], F64(cube.z) - middle[2])
    drafted = (x * x + y * y).sqrt() - draft * F64(cube.z)
    match kind {
      :ball => x * x + y * y + z * z < radius * radius
      :boss => drafted < radius
      :cup => drafted < radius and (cube.z < wall or drafted >= bore)
    }
  })
}

// A smooth rod, pipe or cup, which the seed may tilt any way. A bore leaves a wall of 2 or more.
pub fn tilted(seed: u64) -> Grid<Bool> {
  var rng = random.new(seed)
  (radius, half) = (4.0 + 4.0 * rng.float(), 4.0 + 3.0 * rng.float())
  wall = 2.0 + (radius - 2.0) * rng.float()
  floor = [-half, wall - half, half][rng.below(3)]
  (lean, swing) = (1.6 * [0.0, rng.float()][rng.below(2)], 1.6 * [0.0, rng.float()][rng.below(2)])
  middle = [0; 3].map(_ => 11.0 + [0.0, 0.5, rng.float()][rng.below(3)])
  shape(Point(23, 23, 23), cube => {
    (x, y, z) = (F64(cube.x) - middle[0], F64(cube.y) - middle[1], F64(cube.z) - middle[2])
    along = (x * swing.cos() + y * swing.sin()) * lean.sin() + z * lean.cos()
    squared = x * x + y * y + z * z - along * along
    along.abs() < half
      and squared < radius * radius
      and (along < floor or squared >= (radius - wall).powi(2))
  })
}

// One to three boxes, which may reach beyond a grid.
pub fn scattered_boxes(seed: u64, size: Point) -> List<Bounds> {
  var rng = random.new(seed +% 1), boxes = List<Bounds>()
  for _ in 0..=rng.below(3) {
    corners = [size, size].map(sides => sides.map(side => rng.below(side + 2) - 1))
    boxes.push(Bounds.around(corners))
  }

  boxes
}

// These two quarter turns, repeated, give all 24 ways to stand a part.
pub type Turn = about_x | about_z

pub fn turned<T: Plain>(grid: Grid<T>, turn: Turn) -> Grid<T> {
  size = grid.size
  match turn {
    :about_x =>
      Grid.of(Point(size.x, size.z, size.y), to => grid.at(Point(to.x, to.z, size.z - 1 - to.y)))
    :about_z =>
      Grid.of(Point(size.y, size.x, size.z), to => grid.at(Point(to.y, size.y - 1 - to.x, to.z)))
  }
}
