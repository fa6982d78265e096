// A ledge, as the chart records it. Ledges are numbered as moorings are, but apart from them.
import ./feet { LedgeDepth }
import ./mooring { BoatName }
import ./outline { Outline }

// `depth` is the least water over it at low tide.
pub data Ledge { name: BoatName, depth: LedgeDepth, outline: Outline }
