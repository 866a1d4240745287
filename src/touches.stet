// Where a line that runs along x meets a triangle, exactly.
//
// No two coordinates are more than 400,000,000,000 apart, so three of them multiply in an i128.
import ./grid { Axis, Point }
import ./mesh { Triangle }

pub data Fraction { over: i128, under: i128 } where under > 0

pub fn Fraction.new(over: i128, under: i128 = 1) -> Fraction {
  require under != 0

  if under > 0 { Fraction { over, under } } else { Fraction { over: -over, under: -under } }
}

pub fn Fraction.floor(self) -> Int {
  claim result * @under <= @over < (result + 1) * @under

  Int(@over.floor_div(@under))
}

pub fn Fraction.ceiling(self) -> Int {
  claim (result - 1) * @under < @over <= result * @under

  -Int((-@over).floor_div(@under))
}

pub fn Fraction.taken_from(self, whole: Int) -> Fraction {
  Fraction { over: i128(whole) * @under - @over, under: @under }
}

pub fn Fraction.is_below(self, other: Fraction) -> Bool {
  claim result == (@over * other.under < other.over * @under)

  // A product that's beyond an i128 is slow, so the whole parts are compared first.
  (whole, other_whole) = (@over.floor_div(@under), other.over.floor_div(other.under))
  proof whole_parts_decide(@over, @under, whole, other.over, other.under, other_whole)
  proof whole_parts_decide(other.over, other.under, other_whole, @over, @under, whole)
  if whole != other_whole { return whole < other_whole }
  (rest, other_rest) = (@over.floor_mod(@under), other.over.floor_mod(other.under))
  scaled = other.under.mul_div(rest, @under, :floor) else never
  proof rests_decide(@over, @under, rest, other.over, other.under, other_rest, whole, scaled)
  scaled < other_rest
}

// About the fractions a / b and c / d, whose whole parts are m and n.
proof fn whole_parts_decide(a: Int, b: Int, m: Int, c: Int, d: Int, n: Int) {
  require b > 0, d > 0, a < (m + 1) * b, n * d <= c
  claim if m < n { a * d < c * b }
}

// The same fractions, with one whole part and the rests r and s.
proof fn rests_decide(a: Int, b: Int, r: Int, c: Int, d: Int, s: Int, whole: Int, scaled: Int) {
  require b > 0, d > 0, a == whole * b + r, c == whole * d + s
  require scaled * b <= d * r < (scaled + 1) * b
  claim (scaled < s) == (a * d < c * b)
}

// Both ends are included.
pub data Stretch { from: Fraction, to: Fraction }

pub fn Stretch.at(point: Fraction) -> Stretch { Stretch { from: point, to: point } }

pub fn Stretch.widened(self, point: Fraction) -> Stretch {
  if point.is_below(@from) { return Stretch { ..self, from: point } }
  if @to.is_below(point) { Stretch { ..self, to: point } } else { self }
}

// Cuts the triangle where the `fixed` coordinate is `level`, and says how far the cut runs `along`
// another axis.
pub fn section(triangle: Triangle, fixed: Axis, level: Int, along: Axis) -> Stretch {
  var cut: Stretch? = none
  for at, from in triangle {
    to = triangle[(at + 1) % 3]
    (start, end) = (fixed.of(from) - level, fixed.of(to) - level)
    point = if start == 0 {
      Fraction(along.of(from))
    } else if start.sign() == -end.sign() {
      Fraction(i128(along.of(from)) * end - i128(along.of(to)) * start, end - start)
    } else {
      continue
    }

    cut = if cut is some(so_far) { so_far.widened(point) } else { Stretch.at(point) }
  }

  cut else panic("the triangle reaches this level")
}

// `turn` is what passing the triangle adds to the winding number.
pub data Touch { stretch: Stretch, turn: Int }

// Twice the signed area between an edge and the line, seen from along the line.
fn area_to(from: Point, to: Point, y: Int, z: Int) -> i128 {
  i128(to.y - from.y) * (z - from.z) - i128(to.z - from.z) * (y - from.y)
}

// A line that hits an edge is taken to pass just beside it, toward +y and by far less toward +z. So
// it passes through one of two triangles that meet there, or through both or neither at a fold.
fn side_of(from: Point, to: Point, area: i128) -> Int {
  if area != 0 { return Int(area.sign()) }
  if from.z != to.z { (from.z - to.z).sign() } else { (to.y - from.y).sign() }
}

// The line has to meet the triangle, which it does if y is within the triangle's section at z.
pub fn touch(triangle: Triangle, y: Int, z: Int) -> Touch {
  [a, b, c] = triangle
  (for_a, for_b, for_c) = (area_to(b, c, y, z), area_to(c, a, y, z), area_to(a, b, y, z))
  area = for_a + for_b + for_c
  if area == 0 {
    // The line lies in the triangle's plane, so it runs along it and never crosses.
    (fixed, level): (Axis, Int) = if a.z == b.z == c.z { (:y, y) } else { (:z, z) }
    return Touch { stretch: section(triangle, fixed, level, :x), turn: 0 }
  }

  side = side_of(b, c, for_a)
  is_crossed = side == side_of(c, a, for_b) == side_of(a, b, for_c)
  Touch {
    stretch: Stretch.at(Fraction(for_a * a.x + for_b * b.x + for_c * c.x, area)),
    turn: if is_crossed { -side } else { 0 },
  }
}
