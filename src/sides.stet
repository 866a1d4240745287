// The side that the pockets open on, and the way in from it, which is called the pull.
import ./grid { Axis, Point, steps_apart }

pub table Side | axis: Axis | inward: Int {
  top          | :z         | -1
  bottom       | :z         | 1
  left         | :x         | 1
  right        | :x         | -1
  front        | :y         | -1
  back         | :y         | 1
}

// Moves `count` cubes away from this side, or toward it if `count` is negative.
pub fn Side.advance(self, cube: Point, count: Int) -> Point {
  @axis.moved(cube, @axis.of(cube) + count * @inward)
}

// Names the straight line that a core follows to this cube.
pub fn Side.line(self, cube: Point) -> Point { @axis.moved(cube, 0) }

// Grows by 1 with each cube inward from this side.
pub fn Side.reach(self, cube: Point) -> Int { @axis.of(cube) * @inward }

// How far a cube lies from this side. Only differences matter.
pub spec fn Side.level(self, cube: Point) -> Int {
  match self {
    :top => -cube.z
    :bottom => cube.z
    :left => cube.x
    :right => -cube.x
    :front => -cube.y
    :back => cube.y
  }
}

// `outer` is straight between the cube and this side.
pub spec fn Side.is_in_front(self, outer: Point, cube: Point) -> Bool {
  0 < @level(cube) - @level(outer) == steps_apart(outer, cube)
}
