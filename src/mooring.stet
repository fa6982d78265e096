// One mooring, as the chart records it, and what follows from its own fields.
import json { Json }
import ./feet { BoatLength, Chain, Clearance, Depth, Draft, Position }
import ./harbor { Harbor }
import ./swing { Circle, Radius, Water, radius }

// A mooring's number, which is painted on its buoy.
pub type Number = Int where 1 <= it <= 99_999

pub type BoatName = Text where 1 <= it.size <= 200

// A boat and its gear. The chain is all that runs from the anchor to the bow.
pub data Boat { name: BoatName, length: BoatLength, draft: Draft, chain: Chain }

// `depth` is at low water, and `owner` is a member's id. `hauled` is the last boat that was taken
// off, until any boat goes on.
pub data Mooring {
  anchor: Position,
  depth: Depth,
  owner: Text? = none,
  boat: Boat? = none,
  hauled: Boat? = none,
}

// Where a diver found an anchor. `diver` is a member's id.
pub data Survey { anchor: Position, diver: Text, recorded_at: Moment }

// The radii of a boat's circles.
pub data Swing { low_water: Radius, high_water: Radius }

pub fn Mooring.high_water(self, harbor: Harbor) -> Water { @depth + harbor.tide_range }

pub fn Mooring.swing(self, harbor: Harbor) -> Swing? {
  Boat { chain, length, .. } = try @boat
  Swing {
    low_water: radius(chain, length, @depth),
    high_water: radius(chain, length, @high_water(harbor)),
  }
}

// True if there's a boat, as there was before, and neither of its circles has grown.
pub fn Mooring.swings_within(self, harbor: Harbor, before: Swing?) -> Bool {
  (some(now), some(was)) = (@swing(harbor), before) else return false
  now.low_water <= was.low_water and now.high_water <= was.high_water
}

// The circle at low water, which holds the circle at every other tide.
pub fn Mooring.circle(self) -> Circle? {
  Boat { chain, length, .. } = try @boat
  Circle { center: @anchor, radius: radius(chain, length, @depth) }
}

// The fields that an owner sent. Only these are changed, so that they merge with other edits.
pub data BoatChanges {
  name: BoatName? = none,
  length: BoatLength? = none,
  draft: Draft? = none,
  chain: Chain? = none,
}

pub BoatChanges is Json { null_is_none = false }

// Returns none if there's no boat yet, and a field is left out.
pub fn BoatChanges.applied_to(self, boat: Boat?) -> Boat? {
  claim if boat is some(was) {
    result is some(now)
      and now.name == (@name else was.name)
      and now.length == (@length else was.length)
      and now.draft == (@draft else was.draft)
      and now.chain == (@chain else was.chain)
  } else if (@name, @length, @draft, @chain)
      is (some(name), some(length), some(draft), some(chain)) {
    result == Boat { name, length, draft, chain }
  } else {
    result is none
  }

  Boat {
    name: try (@name else boat?.name),
    length: try (@length else boat?.length),
    draft: try (@draft else boat?.draft),
    chain: try (@chain else boat?.chain),
  }
}

// Whether both set the same field.
pub fn BoatChanges.overlaps(self, other: BoatChanges) -> Bool {
  (@name is not none and other.name is not none)
    or (@length is not none and other.length is not none)
    or (@draft is not none and other.draft is not none)
    or (@chain is not none and other.chain is not none)
}

pub type BoatField = name | length | draft | chain

// The fields that `held` would change on this boat, and that these changes don't give.
pub fn BoatChanges.leaves_out(self, held: BoatChanges, boat: Boat?) -> List<BoatField> {
  var missing = List<BoatField>()
  if is_left_out(@name, held.name, boat?.name) { missing.push(:name) }
  if is_left_out(@length, held.length, boat?.length) { missing.push(:length) }
  if is_left_out(@draft, held.draft, boat?.draft) { missing.push(:draft) }
  if is_left_out(@chain, held.chain, boat?.chain) { missing.push(:chain) }
  missing
}

fn is_left_out<T: Equal>(given: T?, held: T?, charted: T?) -> Bool {
  given is none and held is not none and held != charted
}

pub data Proposal { id: Text, changes: BoatChanges, proposed_at: Moment }

// Two moorings, with the lower number first.
pub type Pair = (Number, Number)

pub fn pair(a: Number, b: Number) -> Pair {
  if a < b { (a, b) } else { (b, a) }
}

// Lets two boats' circles come this close, if that's closer than the harbor's clearance.
pub data Waiver { clearance: Clearance }
