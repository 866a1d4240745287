// The reports' wording. Roots are taken and rounded only here, after every verdict is in.
import ./grid { Bounds, Grid, Point }
import ./hollows { Hollow, Proposal, Withdrawal }
import ./limits { Length, Limits, Number, millionths }
import ./placement { Placement, Position }
import ./sides { Side }
import ./slices
import ./spots { Spot }
import ./survey { Survey }
import ./trouble { Trouble, thickest_nearby }

// How many cubes of the surroundings a slice shows.
const margin = 3

table noun(trouble: Trouble) -> Str {
  :heavy  => "heavy lump"
  :thin   => "thin web"
  :abrupt => "abrupt change"
}

fn counted(count: Int, thing: Str) -> Text { count.with_noun(thing, "{thing}s") }

fn number_text(number: Number) -> Text { number.text().without_trailing_zeros() }

// A length is shown with two more decimal places than the cube's edge has.
fn places_for(cube: Length) -> Int { 2 + (number_text(cube).cut('.').1?.size else 0) }

fn thickness_of(wall: u32, cube: Length) -> F64 {
  F64(wall).sqrt() * F64(cube.units) / F64(millionths)
}

// Shows a squared thickness as a length.
fn thickness_text(wall: u32, cube: Length) -> Text {
  thickness_of(wall, cube).to_fixed(places_for(cube)).without_trailing_zeros()
}

test thickness_text {
  100, 1   => "10"
  2, 1     => "1.41"
  2, 0.005 => "0.00707"
}

// The side of a limit that a wall has broken it on.
table Breach | sign: Int {
  above      | 1
  below      | -1
}

// Shows a wall that breaks a limit. Where rounding would reach or cross the limit, it rounds away
// from it instead.
fn breach_text(wall: u32, breach: Breach, limit: Length, cube: Length) -> Text {
  (places, sign) = (places_for(cube), breach.sign)
  scale = 10.pow(places)

  // The figures below count the last decimal place. The nearest is read back from its digits, so
  // that it's just what thickness_text shows. Scaling the float would round it a second time.
  digits = thickness_of(wall, cube).to_fixed(places).replace(".", "")
  nearest = i128.parse(digits) catch _ { panic("a thickness is a number") }
  first_beyond = (sign * i128(limit.units) * scale).floor_div(millionths) + 1
  shown = sign * max(sign * nearest, first_beyond)
  "{shown / scale}.{Int(shown % scale).zero_pad(places)}".without_trailing_zeros()
}

test breach_text {
  3, :above, 1.731, 1                                    => "1.74"
  3, :above, 1.73, 1                                     => "1.74"
  3, :above, 1.729, 1                                    => "1.73"
  5, :below, 2.24, 1                                     => "2.23"
  5, :below, 2.237, 1                                    => "2.23"
  5, :below, 2.241, 1                                    => "2.24"
  4, :below, 2.000001, 1                                 => "2"
  10_001, :above, 100, 1                                 => "100.01"
  1, :above, 9_000_000_000_000, 9_000_000_000_000.000001 => "9000000000000.00000001"
}

type Coordinate = Decimal(7)

fn coordinate_text(half_millionths: Int, cube: Length) -> Text {
  rounded = Coordinate.units(5 * half_millionths).round(places_for(cube), :half_up)
    else panic("a coordinate is near the mesh")
  rounded.text().without_trailing_zeros()
}

test coordinate_text {
  24_500_000, 0.5    => "12.25"
  10_000, 1          => "0.01"
  -10_000, 1         => "-0.01"
  -9_999, 1          => "0"
  200_000_000_000, 1 => "100000"
  -1, 0.000001       => "-0.0000005"
}

fn position_text(at: Position, cube: Length) -> Text {
  "({[at.x, at.y, at.z].map(n => coordinate_text(Int(n), cube)).join(", ")})"
}

// These two lines are left out for a typed part.
fn center_line(in_mesh: Placement?, cube: Point) -> Text {
  placed = in_mesh else return ""
  "  in the mesh at {position_text(placed.center(cube), placed.cube)}\n"
}

fn faces_line(in_mesh: Placement?, cubes: [Point]) -> Text {
  placed = in_mesh else return ""
  (least, greatest) = placed.faces(Bounds.around(cubes))
  "  in the mesh from {position_text(least, placed.cube)} to {position_text(greatest, placed.cube)}\n"
}

fn summary(survey: Survey) -> Text {
  size = survey.measured.wall.size
  walls = survey.measured.wall.cells.filter(wall => wall > 0)
  (some(thinnest), some(thickest)) = (walls.min(), walls.max()) else panic("a part has a cube")
  cube = survey.limits.cube
  counts = Trouble.all.map(trouble => counted(survey.spots(trouble).size, noun(trouble)))
  "{counted(walls.size, "cube")} in a grid of {size.x} x {size.y} x {size.z}, with walls from "
    + "{thickness_text(thinnest, cube)} to {thickness_text(thickest, cube)} thick.\n"
    + "{counts.join(", ")}.\n"
}

// Names a spot, and says how its worst cube breaks the limit.
fn heading(survey: Survey, spot: Spot, rank: Int) -> Text {
  walls = survey.measured.wall
  limits = survey.limits
  wall = walls.at(spot.worst)
  own = match spot.trouble {
    :heavy => breach_text(wall, :above, limits.max, limits.cube)
    :thin => breach_text(wall, :below, limits.min, limits.cube)
    :abrupt => thickness_text(wall, limits.cube)
  }

  reason = match spot.trouble {
    :heavy => "above the maximum of {number_text(limits.max)}"
    :thin => "below the minimum of {number_text(limits.min)}"
    :abrupt => {
      nearby = thickness_text(thickest_nearby(walls, spot.worst), limits.cube)
      "near a wall of {nearby}, which is over {number_text(limits.ratio)} times that"
    }
  }

  "{noun(spot.trouble)} {rank + 1}: {own} thick at {spot.worst}, {reason}"
}

table mark(trouble: Trouble) -> Char {
  :heavy  => 'H'
  :thin   => 't'
  :abrupt => '!'
}

const key = "In the slices: . air, # sound, H heavy, t thin, ! abrupt"

// A cube that has two kinds of trouble shows `preferred`, if that's one of them.
fn symbol(survey: Survey, cube: Point, preferred: Trouble) -> Char {
  wall = survey.measured.wall
  if wall.at(cube) == 0 { return '.' }
  if preferred.is_at(cube, wall, survey.limits) { return mark(preferred) }
  trouble = Trouble.all.first_where(kind => kind.is_at(cube, wall, survey.limits)) else return '#'
  mark(trouble)
}

// Lists every spot, and draws the worst `drawn` of each kind.
pub fn check_report(survey: Survey, drawn: Int, in_mesh: Placement?) -> Text {
  wall = survey.measured.wall
  var text = summary(survey)
  if drawn > 0 and not survey.is_sound() { text.add("{key}, @ the spot's worst cube.\n") }
  for trouble in Trouble.all {
    for rank, spot in survey.spots(trouble) {
      bounds = Bounds.around(spot.cubes)
      text.add("\n{heading(survey, spot, rank)}\n")
      text.add(center_line(in_mesh, spot.worst))
      text.add("  {counted(spot.cubes.size, "cube")} in {bounds}\n")
      if rank >= drawn { continue }
      text.add(slices.draw(wall.window(bounds, margin), spot.worst, cube => {
        if cube == spot.worst { '@' } else { symbol(survey, cube, preferred: trouble) }
      }))
    }
  }

  text
}

fn pocket_text(cube_count: Int, wall_cubes: Int, limits: Limits) -> Text {
  wall = thickness_text(u32(wall_cubes * wall_cubes), limits.cube)
  "{counted(cube_count, "cube")} for walls of {wall}"
}

fn withdrawal_text(withdrawal: Withdrawal, limits: Limits) -> Text {
  pocket = pocket_text(withdrawal.cube_count, withdrawal.wall_cubes, limits)
  left = thickness_text(withdrawal.harm.wall_squared, limits.cube)
  "  withdrawn: removing {pocket} leaves a new wall {left} thick at {withdrawal.harm.cube}\n"
}

fn proposal_text(proposal: Proposal, side: Side, limits: Limits) -> Text {
  pocket = pocket_text(proposal.cubes.size, proposal.wall_cubes, limits)
  "  proposed: from the {side.name}, remove {pocket}, in {Bounds.around(proposal.cubes)}\n"
}

// The slices show the hollowed part, and go through the pocket's most central cube.
fn pocket_slices(proposal: Proposal, before: Survey, after: Survey) -> Text {
  bounds = Bounds.around(proposal.cubes)
  through = proposal.cubes.min_by(cube => cube.squared_distance(bounds.middle()))
    else panic("a proposal has a cube")
  slices.draw(after.measured.wall.window(bounds, proposal.wall_cubes + margin), through, cube => {
    is_removed = before.measured.wall.at(cube) > 0 and after.measured.wall.at(cube) == 0
    if is_removed { 'o' } else { symbol(after, cube, preferred: :heavy) }
  })
}

// Says what became of every heavy lump, and draws the first `drawn` hollows that stand.
pub fn hollow_report(
  before: Survey,
  hollows: [Hollow],
  after: Survey,
  side: Side,
  drawn: Int,
  in_mesh: Placement?,
) -> Text {
  limits = before.limits
  var text = "Before: {summary(before)}", drawn_so_far = 0
  if drawn > 0 and hollows.any(hollow => hollow.standing is not none) {
    text.add("{key}, o hollowed out.\n")
  }

  for rank, lump in before.spots(:heavy) {
    hollow = hollows[rank]
    text.add("\n{heading(before, lump, rank)}\n")
    text.add(center_line(in_mesh, lump.worst))
    for withdrawal in hollow.withdrawn { text.add(withdrawal_text(withdrawal, limits)) }
    proposal = hollow.standing else {
      reason = if hollow.is_kept_solid {
        "--keep leaves no room"
      } else if hollow.withdrawn.is_empty() {
        "no room, or no straight way in"
      } else {
        "all were withdrawn"
      }

      text.add("  no hollow from the {side.name}: {reason}\n")
      continue
    }

    text.add(proposal_text(proposal, side, limits))
    text.add(faces_line(in_mesh, proposal.cubes))
    if drawn_so_far < drawn {
      text.add(pocket_slices(proposal, before, after))
      drawn_so_far += 1
    }
  }

  text + "\nAfter: {summary(after)}"
}
