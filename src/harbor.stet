// The harbormaster's figures that apply to every mooring.
import json { Json }
import ./feet { Clearance, TideRange }

pub data Harbor {
  tide_range: TideRange,       // from low water to high
  swing_clearance: Clearance,  // between two boats' circles
  keel_clearance: Clearance,   // under a boat at low water
}

pub Harbor is Json

pub const starting_harbor = Harbor { tide_range: 10, swing_clearance: 10, keel_clearance: 1 }
