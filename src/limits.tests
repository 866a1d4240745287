// Limits for the other modules' tests.

// The ranges that a drawn test takes its minimum from, in cubes.
pub type SmallMinimum = Int where 1 <= it <= 3
pub type Minimum = Int where 2 <= it <= 4
pub type LargeMinimum = Int where 6 <= it <= 12

// A minimum and a maximum that are whole numbers of cubes.
pub fn whole_limits(least: Int, most: Int) -> Limits {
  Limits { min: Number.units(least * millionths), max: Number.units(most * millionths) }
}
