import ./limits { Limits }
import ./model
import ./pockets { Cutter, pocket_in }
import ./shapes { block, carved, scattered_boxes, shape }
import ./survey { Survey }
import ./thickness { measure }

test "kept cubes shield those behind them, and not those in front" {
  side = each(Side.all)
  (pocket, middle) = (pocket_in(block(7, 7, 7), side, 2), Point(3, 3, 3))
  trimmed = trim(pocket, side, [Bounds { low: middle, high: middle }])
  expect Set.of(trimmed.spared) == Set.of([middle, side.advance(middle, 1)])
  expect Set.of(pocket).difference(Set.of(trimmed.cubes)) == Set.of(trimmed.spared)
}

test "the air in a box shields nothing" {
  walled = shape(Point(9, 7, 10), cube => cube.z < 7 or cube.x == 0)
  pocket = pocket_in(walled, :top, 2)
  expect not pocket.is_empty()
  expect trim(pocket, :top, [Bounds { low: Point(0, 0, 7), high: Point(8, 6, 9) }]).cubes == pocket
}

// A slow version, which walks out to the side from each cube of a pocket.
test "a pocket loses just the cubes that are kept, or behind kept plastic" (seed: u64, side: Side) {
  (solid, limits) = (carved(seed, 12, shortest: 7), Limits { min: 2, max: 3 })
  (keep, survey) = (scattered_boxes(seed, solid.size), Survey(measure(solid), limits))
  for lump in survey.spots(:heavy) {
    pocket = Cutter(survey.measured, limits, side).pocket(lump.cubes, 1)
    expect trim(pocket, side, keep).cubes == pocket.filter(cube => {
      List.filled_by(12, steps => side.advance(cube, -steps)).all(outer => {
        not (model.is_filled(solid, outer) and model.is_kept(keep, outer))
      })
    })
  }
}
