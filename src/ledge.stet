// A ledge, as the chart records it.
import ./feet { Draft, Feet, LedgeDepth }
import ./harbor { Harbor }
import ./outline { Outline }
import ./swing { Circle }

// Ledges are numbered apart from moorings, so ledge 1 has nothing to do with mooring 1.
pub type LedgeNumber = Int where 1 <= it <= 99_999

pub type LedgeName = Text where 1 <= it.size <= 200

// `depth` is the least water over it at low tide.
pub data Ledge { name: LedgeName, depth: LedgeDepth, outline: Outline }

// The circle overlaps the ledge if the gap is negative.
pub data Threat { ledge: LedgeNumber, gap: Feet, under_keel: Feet }

// How this ledge, which has that number, threatens a boat with that low-water circle, if it does.
pub fn Ledge.threat(
  self,
  number: LedgeNumber,
  harbor: Harbor,
  circle: Circle,
  draft: Draft,
) -> Threat? {
  under_keel = @depth - draft
  if under_keel >= harbor.keel_clearance { return none }
  gap = outline.distance(@outline, circle.center) - circle.radius
  if gap < harbor.swing_clearance { Threat { ledge: number, gap, under_keel } } else { none }
}
