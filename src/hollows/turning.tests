// A quarter turn changes no hollow.
import ../grid { Bounds, Point }
import ../hollows { plan_for, tight }
import ../limits { Limits }
import ../model
import ../shapes {
  Outline, Turn, carved, scattered_boxes, shape, turned, with_narrow_notch, with_two_levels,
}
import ../sides { Side }

type Tilt = Int where 0 <= it <= 3

table turned_side(turn: Turn, side: Side) -> Side {
  :about_x | :top    => :back
  :about_x | :back   => :bottom
  :about_x | :bottom => :front
  :about_x | :front  => :top
  :about_z | :right  => :front
  :about_z | :front  => :left
  :about_z | :left   => :back
  :about_z | :back   => :right
  _        | _       => side
}

fn turned_box(kept: Bounds, size: Point, turn: Turn) -> Bounds {
  Bounds.around([kept.low, kept.high].map(cube => match turn {
    :about_x => Point(cube.x, size.z - 1 - cube.z, cube.y)
    :about_z => Point(size.y - 1 - cube.y, cube.x, cube.z)
  }))
}

fn expect_turn_changes_no_hollow_on_slope(seed: u64, outline: Outline, tilt: Int) {
  (flat, limits) = (with_two_levels(seed, outline, 2 + tilt, 2), Limits { min: 3, max: 6 })
  solid = shape(flat.size.plus(Point(0, 0, 12)), cube => {
    lift = (4 * cube.x + tilt * cube.y) / 16
    model.is_filled(flat, Point { ..cube, z: max(cube.z - lift, 0) })
  })

  expect plan_for(turned(solid, :about_z), limits, :top, 3).solid
    == turned(plan_for(solid, limits, :top, 3).solid, :about_z)
}

test "a quarter turn of the part and the side turns the hollows" (
  seed: u64,
  side: Side,
  turn: Turn,
) {
  solid = carved(seed, 11, shortest: 7)
  expect plan_for(turned(solid, turn), tight, turned_side(turn, side), 1).solid
    == turned(plan_for(solid, tight, side, 1).solid, turn)
}

test "a quarter turn of the part, the side and the kept boxes turns the hollows" (
  seed: u64,
  side: Side,
  turn: Turn,
) {
  solid = carved(seed, 12, shortest: 9)
  keep = scattered_boxes(seed, solid.size)
  turned_keep = keep.map(kept => turned_box(kept, solid.size, turn))
  expect plan_for(turned(solid, turn), tight, turned_side(turn, side), 1, turned_keep).solid
    == turned(plan_for(solid, tight, side, 1, keep).solid, turn)
}

test "a quarter turn changes no hollow beside a shallow step, slot or pit" (
  seed: u64,
  turns: (Turn, Turn),
) {
  (solid, limits) = (with_narrow_notch(seed, 2), Limits { min: 3, max: 5 })
  side = turned_side(turns.1, turned_side(turns.0, :top))
  expect plan_for(turned(turned(solid, turns.0), turns.1), limits, side, 3).solid
    == turned(turned(plan_for(solid, limits, :top, 3).solid, turns.0), turns.1)
}

test "a quarter turn changes no hollow where the steps are on a slope" (
  seed: u64,
  outline: Outline,
  tilt: Tilt,
) {
  set_time_limit(5m)
  expect_turn_changes_no_hollow_on_slope(seed, outline, tilt)
}

test "a quarter turn changes no hollow where a fin is on one side of a diagonal web's end" {
  set_time_limit(5m)
  tilt = each(0..4)
  expect_turn_changes_no_hollow_on_slope(u64(1 + tilt), :slanted, tilt)
}
