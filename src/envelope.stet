// The squared distance transform of one line, as the lower envelope of a parabola for each position
// (Meijster, Roerdink and Hesselink, 2000). It takes time in proportion to the line's length.

// From `start` up to the next piece's start, no parabola is lower than the one at `site`.
data Piece { site: Int, start: Int }

fn parabola(costs: [u32], site: Int, at: Int) -> Int {
  Int(costs[site]) + (at - site) * (at - site)
}

// Returns the first position where the parabola at `right` is lower than the one at `left`.
fn crossing(costs: [u32], left: Int, right: Int) -> Int {
  require 0 <= left < right < costs.size

  gap = parabola(costs, right, 0) - parabola(costs, left, 0)
  gap.floor_div(2 * (right - left)) + 1
}

fn lowest_pieces(costs: [u32]) -> List<Piece> {
  var pieces = List<Piece>()
  for site in 0..costs.size {
    while pieces.last() is some(last)
        and parabola(costs, site, last.start) < parabola(costs, last.site, last.start) {
      _ = pieces.pop()
    }

    start = if pieces.last() is some(last) { crossing(costs, last.site, site) } else { 0 }
    if start < costs.size { pieces.push(Piece { site, start }) }
  }

  pieces
}

// For each position, returns the least sum of a site's cost and its squared distance from there.
pub fn lower_envelope(costs: [u32]) -> List<u32> {
  var lowest = List.filled(costs.size, u32(0)), end = costs.size
  for piece in reverse lowest_pieces(costs) {
    for at in piece.start..end { lowest[at] = u32(parabola(costs, piece.site, at)) }
    end = piece.start
  }

  lowest
}

expect lower_envelope([0, 99, 99, 99, 99, 0]) == [0, 1, 4, 4, 1, 0]
expect lower_envelope([9, 2, 9, 9, 5]) == [3, 2, 3, 6, 5]

test "the envelope is what trying every site gives" (costs: List<u8>) {
  lowest = lower_envelope(costs.map(cost => u32(cost)))
  expect lowest.size == costs.size
  for at, value in lowest {
    sums = List.filled_by(costs.size, site => Int(costs[site]) + (at - site).pow(2))
    expect sums.min() == Int(value)
  }
}
