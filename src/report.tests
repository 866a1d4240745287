import ./shapes { Round, rounded }
import ./thickness { measure }

type Fine = Decimal(8)
type Edge = Int where 1 <= it <= 2_000_000
type Margin = Int where 1 <= it <= 20_000

// The figure in a heading, in hundred millionths.
fn figure_in(line: Str) -> Int {
  figure = line.cut_text(": ").1?.cut(' ').0 else panic("{line} is no heading")
  (Fine.read(figure) else panic("{figure} is no number")).units
}

// The limits lie just inside the thinnest wall and the thickest. The numbers are in millionths.
test "a heading's figure is beyond its limit, and as near to the wall as that allows" (
  seed: u64,
  kind: Round,
  edge: Edge,
  is_whole: Bool,
  margin: Margin,
) {
  cube = Number.units(if is_whole { 1_000_000 } else { edge })
  measured = measure(rounded(seed, kind, 6))
  walls = measured.wall.cells.filter(wall => wall > 0).map(wall => Int(wall) * cube.units.pow(2))
  (some(thinnest), some(thickest)) = (walls.min(), walls.max()) else panic("a part has a cube")
  step = 10.pow(8 - places_for(cube))
  for (trouble, squared, sign) in [(Trouble.thin, thinnest, -1), (Trouble.heavy, thickest, 1)] {
    limit = Length.of(Number.units(squared.isqrt() - sign * margin)) else continue
    survey = Survey(measured, Limits { min: limit, max: limit, cube })
    spot = survey.spots(trouble)[0]
    shown = figure_in(heading(survey, spot, 0))
    nearest = figure_in(": {thickness_text(measured.wall.at(spot.worst), cube)}")
    is_contradicted = sign * (nearest - 100 * limit.units) <= 0
    expect sign * (shown - 100 * limit.units) > 0
    expect shown == if is_contradicted { nearest + sign * step } else { nearest }
  }
}
