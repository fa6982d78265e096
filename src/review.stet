// Judging a boat that an owner proposes, against the chart as it is now.
import ./chart { Chart }
import ./hazards { Hazards }
import ./mooring { Boat, Mooring, Number }

// The hazards that hold a proposal. One that's on the chart already, and that the proposal makes no
// worse, isn't among them, or nobody could take in chain after a collision was found.
pub fn objections(chart: Chart, number: Number, current: Mooring, boat: Boat) -> Hazards {
  proposed = Mooring { ..current, boat }
  var found = hazards.find(chart, number, proposed)
  if proposed.swings_within(chart.harbor, current.swing(chart.harbor)) { found.crowding.clear() }
  if current.boat is some(was) {
    if boat.draft <= was.draft { found.grounding = none }
    if boat.chain >= was.chain { found.short_chain = none }
  }

  found
}
