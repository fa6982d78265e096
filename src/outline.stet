// The geometry of a ledge. It's all in whole tenths of a foot, so the only rounding is that of the
// distance itself, which is down.
part outline_proofs

import ./feet { Feet, Position }
import ./swing { Distance }

pub const max_corners = 30

// The corners are joined in order, and the last to the first. So one is a rock, and two are a bar.
pub type Outline = List<Position> where 1 <= it.size <= max_corners

// How far the spot is from the outline's nearest point. It's zero on the line, or inside it.
pub fn distance(outline: Outline, spot: Position) -> Distance {
  claim never panics

  // No point of the line is any nearer. Unless it's zero, one is less than a tenth farther.
  claim not line_comes_within(outline, spot, result.units)
  claim result == 0 or line_comes_within(outline, spot, result.units + 1)

  var from = offset(spot, outline[outline.size - 1])
  var least = from.dot(from), is_inside = false
  for at, corner in outline {
    invariant 0 <= least <= 8_000_000_000_000
    invariant from == offset(spot, corner_before(outline, at))
    invariant every side in 0..at { least <= squared_distance_of(outline, side, spot) }
    invariant (at == 0 and least == from.dot(from))
      or any side in 0..at { least == squared_distance_of(outline, side, spot) }

    to = offset(spot, corner)
    least = min(least, squared_distance_to_side(from, to))
    if crosses_way_out(from, to) { is_inside = not is_inside }
    from = to
  }

  proof the_nearest_side_decides(outline, spot, least, if is_inside { 0 } else { least.isqrt() })
  if is_inside { 0 } else { Feet.units(least.isqrt()) }
}

type Tenths = Int where -2_000_000 <= it <= 2_000_000

// Where a corner lies, seen from the spot.
data Offset { east: Tenths, north: Tenths }

fn offset(spot: Position, corner: Position) -> Offset {
  Offset { east: (corner.east - spot.east).units, north: (corner.north - spot.north).units }
}

fn Offset.dot(self, other: Offset) -> Int { @east * other.east + @north * other.north }

// It's positive if the other lies counterclockwise of this one.
fn Offset.cross(self, other: Offset) -> Int { @east * other.north - @north * other.east }

// In square tenths, rounded down. The nearest point is an end, unless the spot is abreast of the
// side, which it never is of one that has no length.
fn squared_distance_to_side(from: Offset, to: Offset) -> Int {
  claim never panics
  claim 0 <= result <= from.dot(from)
  claim is_least_square(from, to, result)

  (to_start, to_end, shared) = (from.dot(from), to.dot(to), from.dot(to))
  proof an_end_is_nearest(from, to)
  if shared >= to_start { return to_start }
  if shared >= to_end { return to_end }

  // The height of the triangle that the side makes with the spot is twice its area over its base.
  proof the_height_is_nearest(from, to)
  twice_area = i128(from.cross(to))
  Int(twice_area * twice_area / (to_start + to_end - 2 * shared))
}

// The way out is due east. A corner that's right on it counts as south of it, so a line that passes
// through there crosses once, and one that only touches it crosses twice or not at all.
fn crosses_way_out(from: Offset, to: Offset) -> Bool {
  if from.north <= 0 and to.north > 0 { return from.cross(to) > 0 }
  to.north <= 0 and from.north > 0 and from.cross(to) < 0
}

// A point on a side, which it divides in the ratio of `behind` to `ahead`.
spec data Along { behind: Int, ahead: Int }

// Whether that point is nearer to the spot than the root of `squared_reach`.
spec fn is_within(from: Offset, to: Offset, point: Along, squared_reach: Int) -> Bool {
  parts = point.behind + point.ahead
  east = point.ahead * from.east + point.behind * to.east
  north = point.ahead * from.north + point.behind * to.north
  point.behind >= 0
    and point.ahead >= 0
    and east * east + north * north < squared_reach * parts * parts
}

spec fn corner_before(outline: Outline, at: Int) -> Position {
  outline[if 0 < at <= outline.size { at - 1 } else { outline.size - 1 }]
}

// Whether any point of any side is less than this many tenths from the spot.
spec fn line_comes_within(outline: Outline, spot: Position, reach: Int) -> Bool {
  opaque
  any side in 0..outline.size {
    any point: Along {
      is_within(
        offset(spot, corner_before(outline, side)),
        offset(spot, outline[side]),
        point,
        reach * reach,
      )
    }
  }
}
