// The squared distance transform of one line, as the lower envelope of a parabola for each position
// (Meijster, Roerdink and Hesselink, 2000). It takes time in proportion to the line's length.

// From `start` up to the next piece's start, no parabola is lower than the one at `site`.
data Piece { site: Int, start: Int }

// A site's cost, plus its squared distance from a position.
pub spec fn total(costs: [u32], site: Int, at: Int) -> Int {
  Int(costs.get(site) else 0) + (at - site) * (at - site)
}

// Going right, the right-hand site only ever gains on the left-hand one.
proof fn right_site_gains(costs: [u32], left: Int, right: Int, from: Int, to: Int) {
  require left <= right, from <= to
  claim total(costs, right, to) - total(costs, left, to)
    <= total(costs, right, from) - total(costs, left, from)
}

// The site of the last piece that starts at or before this position.
spec fn site_at(pieces: [Piece], at: Int) -> Int {
  last = pieces.last() else return 0
  if last.start <= at { last.site } else { site_at(pieces[..pieces.size - 1], at) }
}

// Up to `end`, the pieces give each position the best of the first `count` sites.
spec fn is_envelope(costs: [u32], count: Int, pieces: [Piece], end: Int) -> Bool {
  every at in 0..end { is_best(costs, count, site_at(pieces, at), at) }
}

spec fn is_best(costs: [u32], count: Int, site: Int, at: Int) -> Bool {
  0 <= site < count
    and every other in 0..count { total(costs, site, at) <= total(costs, other, at) }
}

// The pieces follow one another from 0 to `end`.
spec fn is_ordered(pieces: [Piece], count: Int, end: Int) -> Bool {
  if pieces.size == 0 { return end == 0 }
  pieces[0].start == 0
    and (every piece in pieces { 0 <= piece.site < count and 0 <= piece.start < end })
    and every j in 0..pieces.size {
      every i in 0..j { pieces[i].start < pieces[j].start }
    }
}

fn parabola(costs: [u32], site: Int, at: Int) -> Int {
  claim result == total(costs, site, at)

  Int(costs[site]) + (at - site) * (at - site)
}

// Returns the first position where the parabola at `right` is lower than the one at `left`.
fn crossing(costs: [u32], left: Int, right: Int) -> Int {
  require 0 <= left < right < costs.size
  claim total(costs, right, result) < total(costs, left, result)
  claim total(costs, right, result - 1) >= total(costs, left, result - 1)

  gap = parabola(costs, right, 0) - parabola(costs, left, 0)
  gap.floor_div(2 * (right - left)) + 1
}

// Turns the envelope of the sites before `site` into one that has it too.
fn add_site(costs: [u32], site: Int, edit pieces: List<Piece>) {
  proved require 0 < site < costs.size
  proved require is_ordered(pieces, site, costs.size), is_envelope(costs, site, pieces, costs.size)
  claim is_ordered(pieces, site + 1, costs.size)
  claim is_envelope(costs, site + 1, pieces, costs.size)

  spec var end = costs.size  // The new site is best from here on.
  while pieces.last() is some(last)
      and parabola(costs, site, last.start) < parabola(costs, last.site, last.start) {
    invariant 0 <= end <= costs.size and is_ordered(pieces, site, end)
    invariant is_envelope(costs, site, pieces, end)
    invariant every at in end..costs.size { is_best(costs, site + 1, site, at) }

    prove every at in last.start..end { is_best(costs, site + 1, site, at) } by {
      right_site_gains(costs, last.site, site, last.start, at)
    }

    spec end = last.start
    pieces.pop()
  }

  last = pieces.last() else {
    pieces.push(Piece { site, start: 0 })
    return
  }

  start = crossing(costs, last.site, site)
  prove start > last.start

  // Before `start`, the old pieces are still the best.
  spec kept = min(start, end)
  prove total(costs, last.site, kept - 1) <= total(costs, site, kept - 1) by {
    right_site_gains(costs, last.site, site, kept - 1, start - 1)
  }

  prove site_at(pieces, kept - 1) == last.site
  prove every at in 0..kept { is_best(costs, site + 1, site_at(pieces, at), at) } by {
    prove is_best(costs, site, site_at(pieces, at), at)
    right_site_gains(costs, site_at(pieces, at), site, at, kept - 1)
  }

  prove every at in end..min(start, costs.size) {
    is_best(costs, site + 1, site_at(pieces, at), at)
  } by {
    right_site_gains(costs, last.site, site, at, start - 1)
  }

  // From `start` on, the new site is.
  prove every at in start..end { is_best(costs, site + 1, site, at) } by {
    prove site_at(pieces, at) == last.site
    right_site_gains(costs, last.site, site, start, at)
  }

  if start < costs.size { pieces.push(Piece { site, start }) }
}

// Each position has the least sum of a site's cost and its squared distance from there.
pub spec fn is_lower_envelope(costs: [u32], lowest: [u32]) -> Bool {
  opaque

  lowest.size == costs.size and every at, value in lowest {
    (every site in 0..costs.size { value <= total(costs, site, at) })
      and any site in 0..costs.size { value == total(costs, site, at) }
  }
}

pub fn lower_envelope(costs: [u32]) -> List<u32> {
  claim is_lower_envelope(costs, result)

  if costs.is_empty() { return [] }
  var pieces: List<Piece> = [Piece { site: 0, start: 0 }]
  for site in 1..costs.size { add_site(costs, site, edit pieces) }

  spec all = pieces
  var lowest = List.filled(costs.size, u32(0)), end = costs.size
  while pieces.last() is some(piece) {
    invariant 0 <= end <= costs.size
      and lowest.size == costs.size
      and is_ordered(pieces, costs.size, end)
    invariant every at in 0..end { site_at(pieces, at) == site_at(all, at) }
    invariant every at in end..costs.size { lowest[at] == total(costs, site_at(all, at), at) }

    for at in piece.start..end { lowest[at] = u32(parabola(costs, piece.site, at)) }

    end = piece.start
    pieces.pop()
  }

  lowest
}
