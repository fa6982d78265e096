// Judging a boat that an owner proposes, against the chart as it is now.
import json { Json }
import ./chart { Chart }
import ./feet { Chain, Clearance, Feet, max_chain }
import ./hazards { Crowding, Hazards }
import ./ledge { LedgeNumber }
import ./mooring { Boat, Mooring, Number }
import ./plot { Plot }
import ./promises
import ./swing

// The hazards that hold a proposal. One that's on the chart already, and that the proposal makes no
// worse, isn't among them, or nobody could take in chain after a collision was found.
pub fn objections(plot: Plot, number: Number, current: Mooring, boat: Boat) -> Hazards {
  proved require plot.chart.moorings.row(number) == current

  claim (result.grounding is none)
    == promises.would_ground_no_worse(plot.chart.harbor, current, boat)
  claim (result.short_chain is none)
    == promises.would_reach_no_worse(plot.chart.harbor, current, boat)
  claim promises.has_true_figures(plot.chart, number, Mooring { ..current, boat }, result)
  claim result.is_empty() == promises.is_acceptable(plot.chart, number, boat, none)
  claim every objection in result.crowding {
    promises.needs_waiver(plot.chart, number, Mooring { ..current, boat }, objection.neighbor)
  }

  claim every neighbor: Number {
    if promises.needs_waiver(plot.chart, number, Mooring { ..current, boat }, neighbor) {
      result.crowding.any(objection => objection.neighbor == neighbor)
    }
  }

  claim every objection in result.ledges {
    promises.is_held_by_ledge(plot.chart, number, current, boat, objection.ledge)
  }

  claim every ledge: LedgeNumber {
    if promises.is_held_by_ledge(plot.chart, number, current, boat, ledge) {
      result.ledges.any(objection => objection.ledge == ledge)
    }
  }

  proposed = Mooring { ..current, boat }
  var found = hazards.find(plot, number, proposed)
  harbor = plot.chart.harbor
  is_no_wider = proposed.swings_within(harbor, current.swing(harbor))
  if is_no_wider { found.crowding.clear() }
  if current.boat is some(was) {
    if is_no_wider and boat.draft <= was.draft { found.ledges.clear() }
    if boat.draft <= was.draft { found.grounding = none }
    if boat.chain >= was.chain { found.short_chain = none }
  }

  found
}

// The harbormaster's consent to a proposal's crowding these neighbors, down to this clearance.
pub data WaiverOffer { neighbors: List<Number>, clearance: Clearance }
pub WaiverOffer is Json

pub fn WaiverOffer.covers(self, crowding: Crowding) -> Bool {
  @neighbors.has(crowding.neighbor) and crowding.gap >= @clearance
}

// The longest chain on which this boat would be accepted, crowd nobody, keep off the ledges and
// reach high water, or none if no length would do.
pub fn longest_chain(plot: Plot, number: Number, current: Mooring, boat: Boat) -> Chain? {
  proved require plot.chart.moorings.row(number) == current

  claim promises.is_longest_workable(plot.chart, number, current, boat, result)

  // No chain changes what's under the keel, so that matters only if it holds the proposal.
  if objections(plot, number, current, boat).grounding is not none { return none }

  // Past this length, more chain can only add crowding and threats, so the workable lengths are
  // one range.
  shortest: Chain = max(current.high_water(plot.chart.harbor), 0.1)
  proof less_chain_is_workable(plot.chart, number, current, boat, shortest)
  if not works(plot, number, current, boat, shortest) { return none }

  var longest = shortest, too_long: Feet = max_chain + 0.1
  while too_long - longest > 0.1 {
    // The answer is always at least `longest`, and less than `too_long`.
    invariant promises.is_workable(plot.chart, number, current, boat, longest)
    invariant every chain: Chain {
      if promises.is_workable(plot.chart, number, current, boat, chain) { chain < too_long }
    }

    middle: Chain = Feet.units((longest.units + too_long.units) / 2)
    proof less_chain_is_workable(plot.chart, number, current, boat, middle)
    if works(plot, number, current, boat, middle) { longest = middle } else { too_long = middle }
  }

  longest
}

fn works(plot: Plot, number: Number, current: Mooring, boat: Boat, chain: Chain) -> Bool {
  proved require plot.chart.moorings.row(number) == current
  proved require promises.would_ground_no_worse(plot.chart.harbor, current, boat)

  claim result == promises.is_workable(plot.chart, number, current, boat, chain)

  found = hazards.find(plot, number, Mooring { ..current, boat: Boat { ..boat, chain } })

  found.crowding.is_empty() and found.ledges.is_empty() and found.short_chain is none
}

proof fn less_chain_is_workable(
  chart: Chart,
  number: Number,
  current: Mooring,
  boat: Boat,
  short: Chain,
) {
  require chart.moorings.row(number) == current, short >= current.depth + chart.harbor.tide_range

  claim every long: Chain {
    if short <= long and promises.is_workable(chart, number, current, boat, long) {
      promises.is_workable(chart, number, current, boat, short)
    }
  }

  spec low = current.depth
  spec high = current.depth + chart.harbor.tide_range
  prove every long: Chain {
    if short <= long {
      swing.radius(short, boat.length, low) <= swing.radius(long, boat.length, low)
        and swing.radius(short, boat.length, high) <= swing.radius(long, boat.length, high)
    }
  } by {
    swing.less_chain_never_widens(short, long, boat.length, low)
    swing.less_chain_never_widens(short, long, boat.length, high)
  }
}
