// The engineer's limits, and exact comparisons of squared thicknesses with them.

pub type Number = Decimal(6)
pub type Length = Number where it > 0, "has to be more than 0"
pub type Ratio = Number where it >= 1, "has to be at least 1"

// How many of a Number's units make 1.
pub const millionths = 1_000_000

pub const default_ratio: Ratio = 2
pub const default_cube: Length = 1

// The lengths are in any one unit, such as millimeters.
pub data Limits {
  min: Length,
  max: Length,
  ratio: Ratio = default_ratio,
  cube: Length = default_cube,
} where min <= max

fn squared(number: Number) -> i128 { i128(number.units) * i128(number.units) }

// A `wall` is a squared thickness in cubes. The comparisons divide where their claims multiply, so
// that no length can overflow them.

pub fn Limits.is_thin(self, wall: u32) -> Bool {
  claim result == (wall * @cube.units * @cube.units < @min.units * @min.units)

  i128(wall) <= (squared(@min) - 1) / squared(@cube)
}

pub fn Limits.is_heavy(self, wall: u32) -> Bool {
  claim result == (wall * @cube.units * @cube.units > @max.units * @max.units)

  i128(wall) > squared(@max) / squared(@cube)
}

pub fn Limits.is_abrupt(self, wall: u32, nearby: u32) -> Bool {
  require wall > 0
  claim result == (nearby * 1_000_000_000_000 > wall * @ratio.units * @ratio.units)

  nearby > wall and (i128(nearby) * millionths * millionths - 1) / i128(wall) >= squared(@ratio)
}

// The fewest whole cubes that make up at least this length.
pub fn Limits.cubes_for(self, length: Length) -> Int {
  claim (result - 1) * @cube.units < length.units <= result * @cube.units

  length.units.ceil_div(@cube.units)
}

// A mesh's wall can read a cube off, so the minimum has to span three.
pub fn Limits.suit_a_mesh(self) -> Bool {
  claim result == (3 * @cube.units <= @min.units)

  @cube.units <= @min.units / 3
}

// The fewest whole cubes that make up the minimum, even if a mesh's face lies half a cube inside
// them. If that's beyond an Int, the largest Int leaves no room for a hollow either.
pub fn Limits.cubes_for_a_mesh(self) -> Int {
  claim result > 0 and (2 * result - 3) * @cube.units < 2 * @min.units
  claim result == Int.max_value() or (2 * result - 1) * @cube.units >= 2 * @min.units

  edge = i128(@cube.units)
  Int.of((2 * i128(@min.units) + 3 * edge - 1) / (2 * edge)) else Int.max_value()
}

// Nobody is told both to thicken a wall and to thin it.
pub proof fn never_both_thin_and_heavy(limits: Limits, wall: u32) {
  claim not (limits.is_thin(wall) and limits.is_heavy(wall))
}

// A wall never passes while one that's nearer to the limit fails.
pub proof fn worse_walls_fail_too(limits: Limits, thinner: u32, thicker: u32) {
  require thinner <= thicker
  claim if limits.is_thin(thicker) { limits.is_thin(thinner) }
  claim if limits.is_heavy(thinner) { limits.is_heavy(thicker) }
}

test "a wall at a limit passes, and one past it by a millionth doesn't" {
  exact = Limits { min: 0.3, max: 0.3, ratio: 1.5, cube: 0.1 }
  expect not exact.is_thin(9) and not exact.is_heavy(9) and not exact.is_abrupt(4, 9)
  expect Limits { ..exact, min: 0.300001, max: 1 }.is_thin(9)
  expect Limits { ..exact, min: 0.1, max: 0.299999 }.is_heavy(9)
  expect Limits { ..exact, ratio: 1.499999 }.is_abrupt(4, 9)
}

test "the largest numbers don't overflow" {
  huge = Number.units(Int.max_value())
  limits = Limits { min: huge, max: huge, ratio: huge, cube: huge }
  widest = u32.max_value()
  expect limits.is_heavy(widest) and not limits.is_thin(widest) and not limits.is_abrupt(1, widest)
  expect limits.cubes_for_a_mesh() == 2
  expect Limits { ..limits, cube: 0.000001 }.cubes_for_a_mesh() == Int.max_value()
}
