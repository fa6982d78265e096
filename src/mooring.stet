// One mooring, as the chart records it.
import ./feet { Depth, Position }

// The number that's painted on the buoy.
pub type Number = Int where 1 <= it <= 99_999

pub data Mooring {
  anchor: Position,
  depth: Depth,         // at low water
  owner: Text? = none,  // a member's id
}
