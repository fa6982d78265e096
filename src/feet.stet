// The chart's measurements. All are in feet, and exact to a tenth, so no rule depends on how a
// float was rounded. The ranges are far beyond any harbor's, and keep the squares from overflowing.
import json { Json }

pub type Feet = Decimal(1)

pub const max_chain: Feet = 2_000

pub type Coordinate = Feet where -100_000 <= it <= 100_000
pub type Depth = Feet where 0 <= it <= 500
pub type LedgeDepth = Feet where -60 <= it <= 500  // A negative one dries.
pub type TideRange = Feet where 0 <= it <= 60
pub type Chain = Feet where 0.1 <= it <= max_chain
pub type BoatLength = Feet where 0.1 <= it <= 500
pub type Draft = Feet where 0.1 <= it <= 50

// It's never zero, so whatever keeps its clearance doesn't touch.
pub type Clearance = Feet where 0.1 <= it <= 500

// Measured from a point that the harbor chooses.
pub data Position { east: Coordinate, north: Coordinate }
pub Position is Json
