// A ledge, as the chart records it. Ledges are numbered as moorings are, but apart from them.
import ./feet { Draft, Feet, LedgeDepth }
import ./harbor { Harbor }
import ./mooring { BoatName, Number }
import ./outline { Outline }
import ./swing { Circle }

// `depth` is the least water over it at low tide.
pub data Ledge { name: BoatName, depth: LedgeDepth, outline: Outline }

// The circle overlaps the ledge if the gap is negative.
pub data Threat { ledge: Number, gap: Feet, under_keel: Feet }

// How this ledge, which has that number, threatens a boat with that low-water circle, if it does.
pub fn Ledge.threat(self, number: Number, harbor: Harbor, circle: Circle, draft: Draft) -> Threat? {
  under_keel = @depth - draft
  if under_keel >= harbor.keel_clearance { return none }
  gap = outline.distance(@outline, circle.center) - circle.radius
  if gap < harbor.swing_clearance { Threat { ledge: number, gap, under_keel } } else { none }
}
