// Checks on a part that's been hollowed from the top. They count cubes, as calipers would, and use
// none of the program's measurements. `least` is the minimum, in cubes.
import ./grid { Axis, Bounds, Grid, Point, face_steps }
import ./model

// Tries every removed cube with every cube of a notch in its layer. It looks in every layer but the
// top one, where a thin place may be a lip that's one cube high.
pub fn expect_no_thin_lip(solid: Grid<Bool>, left: Grid<Bool>, least: Int) {
  cubes = model.all_cubes(solid.size).filter(cube => cube.z < solid.size.z - 1)
  notch = cubes.filter(cube => not solid.at(cube))

  // A notch that takes just one row off a side is like a step on a curve.
  inside = Bounds { low: Point(1, 1, 0), high: solid.size.map(side => side - 2) }
  has_corners = notch.any(air => inside.has(air))
  for removed in cubes.filter(cube => solid.at(cube) and not left.at(cube)) {
    for air in notch.filter(cube => cube.z == removed.z) {
      (x, y) = (max((removed.x - air.x).abs() - 1, 0), max((removed.y - air.y).abs() - 1, 0))
      slack = if has_corners or min(x, y) == 0 { 0 } else { 1 }
      expect 4 * (x * x + y * y) >= (2 * least - slack).pow(2)
    }
  }
}

// Tries every two faces of 2 x 2 removed cubes that have only plastic between them.
pub fn expect_no_thin_rib(solid: Grid<Bool>, left: Grid<Bool>, least: Int) {
  removed = Set.of(model.all_cubes(solid.size).filter(cube => solid.at(cube) and not left.at(cube)))
  for corner in removed {
    for across in [Axis.x, :y] {
      face = model.all_cubes(across.moved(Point(2, 2, 2), 1)).map(step => corner.plus(step))
      if not face.all(cube => removed.has(cube)) { continue }
      var beyond = across.of(corner) + 1
      while face.all(cube => model.is_filled(left, across.moved(cube, beyond))) { beyond += 1 }
      width = beyond - across.of(corner) - 1
      if width > 0 and face.all(cube => removed.has(across.moved(cube, beyond))) {
        expect width >= least
      }
    }
  }
}

// Tries every two removed cubes on a diagonal that have only plastic between them. If they're
// nearer than the minimum, air has to join them in the layer above.
pub fn expect_no_thin_web(solid: Grid<Bool>, left: Grid<Bool>, least: Int) {
  beside_plastic = model.all_cubes(solid.size).filter(cube => {
    solid.at(cube)
      and not left.at(cube)
      and face_steps.any(step => step.z == 0 and model.is_filled(left, cube.plus(step)))
  })

  for _, layer in beside_plastic.group_by(cube => cube.z) {
    for first in layer {
      for second in layer.filter(cube => cube.x > first.x and cube.y != first.y) {
        (x, y) = (second.x - first.x - 1, (second.y - first.y).abs() - 1)
        if x * x + y * y >= least * least { continue }
        between = model.cubes_in(Bounds.around([first, second]))
        if between.count(cube => not left.at(cube)) > 2 { continue }
        above = between.map(cube => cube.plus(Point(0, 0, 1)))
        expect model.pieces(above.filter(cube => not model.is_filled(left, cube)), 1).any(air => {
          [first, second].all(end => air.has(end.plus(Point(0, 0, 1))))
        })
      }
    }
  }
}
