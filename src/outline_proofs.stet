// Why `distance` finds the nearest point of an outline's line.
part of outline

// The square of the distance to the side's nearest point, rounded down, is `square`.
spec fn is_least_square(from: Offset, to: Offset, square: Int) -> Bool {
  opaque
  (every point: Along { not is_within(from, to, point, square) })
    and any point: Along { is_within(from, to, point, square + 1) }
}

spec fn squared_distance_of(outline: Outline, side: Int, spot: Position) -> Int {
  if not 0 <= side < outline.size { return 0 }
  squared_distance_to_side(offset(spot, corner_before(outline, side)), offset(spot, outline[side]))
}

proof fn the_nearest_side_decides(outline: Outline, spot: Position, least: Int, root: Int) {
  require every side in 0..outline.size { least <= squared_distance_of(outline, side, spot) }
  require any side in 0..outline.size { least == squared_distance_of(outline, side, spot) }
  require root * root <= least

  claim not line_comes_within(outline, spot, root)
  claim if least < (root + 1) * (root + 1) { line_comes_within(outline, spot, root + 1) }

  prove every side in 0..outline.size {
    every point: Along {
      not is_within(
        offset(spot, corner_before(outline, side)),
        offset(spot, outline[side]),
        point,
        root * root,
      )
    }
  } by {
    compare_reach(
      offset(spot, corner_before(outline, side)),
      offset(spot, outline[side]),
      squared_distance_of(outline, side, spot),
      root * root,
    )
  }
}

proof fn compare_reach(from: Offset, to: Offset, square: Int, squared_reach: Int) {
  require is_least_square(from, to, square)

  claim (square < squared_reach) == any point: Along { is_within(from, to, point, squared_reach) }
}

// The squared distance to the point, times the square of its parts, is a sum of the ends' products.
proof fn in_products(from: Offset, to: Offset, point: Along, squared_reach: Int) {
  claim is_within(from, to, point, squared_reach)
    == (point.behind >= 0
      and point.ahead >= 0
      and blend(from.dot(from), from.dot(to), to.dot(to), point)
        < squared_reach * (point.behind + point.ahead) * (point.behind + point.ahead))
}

spec fn blend(start: Int, shared: Int, end: Int, point: Along) -> Int {
  point.ahead * point.ahead * start
    + 2 * point.ahead * point.behind * shared
    + point.behind * point.behind * end
}

proof fn blend_is_at_least(start: Int, shared: Int, end: Int, point: Along, least: Int) {
  claim if point.behind >= 0
      and point.ahead >= 0
      and start >= least
      and shared >= least
      and end >= least {
    blend(start, shared, end, point)
      >= least * (point.behind + point.ahead) * (point.behind + point.ahead)
  }
}

// If the spot isn't abreast of the side, no point of it is nearer than its nearer end.
proof fn an_end_is_nearest(from: Offset, to: Offset) {
  claim if from.dot(to) >= from.dot(from) { is_least_square(from, to, from.dot(from)) }
  claim if from.dot(to) >= to.dot(to) {
    is_least_square(from, to, to.dot(to)) and to.dot(to) <= from.dot(from)
  }

  spec start = from.dot(from)
  spec shared = from.dot(to)
  spec end = to.dot(to)
  prove start + end - 2 * shared
    == (from.east - to.east) * (from.east - to.east)
      + (from.north - to.north) * (from.north - to.north)
  prove start + end - 2 * shared >= 0
  prove is_within(from, to, Along { behind: 0, ahead: 1 }, start + 1)
  prove is_within(from, to, Along { behind: 1, ahead: 0 }, end + 1)
  spec least = min(start, end)
  if shared >= least {
    prove every point: Along { not is_within(from, to, point, least) } by {
      in_products(from, to, point, least)
      blend_is_at_least(start, shared, end, point, least)
    }
  }
}

// If the spot is abreast of the side, the nearest point is the foot of the triangle's height.
proof fn the_height_is_nearest(from: Offset, to: Offset) {
  require from.dot(to) < from.dot(from), from.dot(to) < to.dot(to)

  spec start = from.dot(from)
  spec shared = from.dot(to)
  spec end = to.dot(to)
  spec height = from.cross(to) * from.cross(to) / (start + end - 2 * shared)
  claim 0 <= height <= start and is_least_square(from, to, height)

  // So twice the area follows from the ends' products alone.
  prove from.cross(to) * from.cross(to) == start * end - shared * shared
  spec foot = Along { behind: start - shared, ahead: end - shared }
  height_in_products(start, shared, end, height, foot)
  in_products(from, to, foot, height + 1)
  prove every point: Along { not is_within(from, to, point, height) } by {
    height_in_products(start, shared, end, height, point)
  }
}

proof fn height_in_products(start: Int, shared: Int, end: Int, height: Int, point: Along) {
  require shared < start, shared < end, start * end - shared * shared >= 0
  require height == (start * end - shared * shared) / (start + end - 2 * shared)

  spec parts = point.behind + point.ahead
  claim 0 <= height <= start
  claim blend(start, shared, end, point) >= height * parts * parts
  claim if point.behind == start - shared and point.ahead == end - shared {
    blend(start, shared, end, point) < (height + 1) * parts * parts
  }

  spec base = start + end - 2 * shared
  spec area = start * end - shared * shared
  spec off = point.ahead * (start - shared) - point.behind * (end - shared)
  prove height * base <= area < (height + 1) * base
  prove area + (start - shared) * (start - shared) == start * base

  // By Pythagoras, a point is as far as the height, and more for being `off` the height's foot.
  prove blend(start, shared, end, point) * base == area * parts * parts + off * off
  divide_by_base(blend(start, shared, end, point), base, area, height, parts, off)
  if point.behind == start - shared and point.ahead == end - shared {
    prove parts == base
    prove blend(start, shared, end, point) == area * base
    prove area * base < (height + 1) * base * base
  }
}

proof fn divide_by_base(value: Int, base: Int, area: Int, height: Int, parts: Int, off: Int) {
  require base > 0
  require value * base == area * parts * parts + off * off, height * base <= area

  claim value >= height * parts * parts
}
