// The geometry of a boat on a mooring. At its farthest, the chain runs straight from the anchor to
// the bow, and the boat lies beyond it. Radii are rounded up and distances down, so rounding never
// shows more room than there is.
import ./feet { BoatLength, Chain, Clearance, Feet, Position }

// The depth at any state of the tide.
pub type Water = Feet where 0 <= it <= 560
pub type Radius = Feet where 0 <= it <= 2_500
pub type Distance = Feet where 0 <= it <= 300_000

pub data Circle { center: Position, radius: Radius }

// In square tenths of a foot.
spec fn square(length: Feet) -> Int { length.units * length.units }

spec fn squared_distance(a: Position, b: Position) -> Int {
  square(a.east - b.east) + square(a.north - b.north)
}

// How far from its anchor a boat's stern can get.
pub fn radius(chain: Chain, boat_length: BoatLength, water: Water) -> Radius {
  claim result >= boat_length

  // The chain can't let the bow get any farther, and a circle that's any smaller wouldn't do.
  claim square(result - boat_length) + square(water) >= square(chain)
  claim result == boat_length or square(result - boat_length - 0.1) + square(water) < square(chain)

  if chain <= water { return boat_length }
  squared_reach = chain.units * chain.units - water.units * water.units
  Feet.units((squared_reach - 1).isqrt() + 1) + boat_length
}

pub fn distance(a: Position, b: Position) -> Distance {
  claim square(result) <= squared_distance(a, b) < square(result + 0.1)

  (east, north) = ((a.east - b.east).units, (a.north - b.north).units)
  Feet.units((east * east + north * north).isqrt())
}

// The open water between two circles. It's negative if they overlap.
pub fn gap(a: Circle, b: Circle) -> Feet { distance(a.center, b.center) - a.radius - b.radius }

// Compares the gap without taking a square root, since it's asked of every pair on the chart.
pub fn has_gap(a: Circle, b: Circle, least: Clearance) -> Bool {
  claim result == (gap(a, b) >= least)

  (east, north) = ((a.center.east - b.center.east).units, (a.center.north - b.center.north).units)
  needed = (a.radius + b.radius + least).units
  east * east + north * north >= needed * needed
}

pub proof fn distance_is_mutual(a: Position, b: Position) { claim distance(a, b) == distance(b, a) }

// So a boat that has room at low water has room at every tide.
pub proof fn rising_water_never_widens(chain: Chain, length: BoatLength, low: Water, high: Water) {
  require low <= high

  claim radius(chain, length, high) <= radius(chain, length, low)
}

pub proof fn less_chain_never_widens(short: Chain, long: Chain, length: BoatLength, water: Water) {
  require short <= long

  claim radius(short, length, water) <= radius(long, length, water)
}

// The harm: two boats meet. Whichever way each one lies, no spot is in both of their circles.
pub proof fn a_gap_keeps_boats_apart(a: Circle, b: Circle, spot: Position) {
  require gap(a, b) > 0

  claim squared_distance(spot, a.center) > square(a.radius)
    or squared_distance(spot, b.center) > square(b.radius)

  triangle_inequality(
    (a.center.east - spot.east).units,
    (a.center.north - spot.north).units,
    a.radius.units,
    (spot.east - b.center.east).units,
    (spot.north - b.center.north).units,
    b.radius.units,
  )
}

// A step of at most r and then one of at most s go no farther than r + s.
proof fn triangle_inequality(x: Int, y: Int, r: Int, u: Int, v: Int, s: Int) {
  require r >= 0, s >= 0

  claim if x * x + y * y <= r * r and u * u + v * v <= s * s {
    (x + u) * (x + u) + (y + v) * (y + v) <= (r + s) * (r + s)
  }

  if x * x + y * y <= r * r and u * u + v * v <= s * s {
    spec dot = x * u + y * v
    spec cross = x * v - y * u
    prove dot * dot + cross * cross == (x * x + y * y) * (u * u + v * v)
    products_keep_order(x * x + y * y, u * u + v * v, r * r, s * s)
    prove dot * dot <= (r * s) * (r * s)
    prove dot <= r * s
  }
}

proof fn products_keep_order(a: Int, b: Int, c: Int, d: Int) {
  require 0 <= a <= c, 0 <= b <= d

  claim a * b <= c * d
}
