// Finding what's wrong with a mooring. Each function is given the mooring's fields apart from the
// chart, so it can judge a proposal as well as what's recorded.
import json { Json }
import ./chart { Chart }
import ./feet { Feet }
import ./harbor { Harbor }
import ./ledge { Ledge, LedgeNumber, Threat }
import ./mooring { Mooring, Number, pair }
import ./plot { Plot, Plotted }
import ./promises
import ./swing

// The circles overlap if the gap is negative.
pub data Crowding { neighbor: Number, gap: Feet, needed: Feet }
pub data Grounding { under_keel: Feet, needed: Feet }
pub data ShortChain { chain: Feet, needed: Feet }

pub data Hazards {
  crowding: List<Crowding>,
  grounding: Grounding?,
  short_chain: ShortChain?,
  ledges: List<Threat>,
}

pub Hazards is Json { writes_null = true }

pub fn Hazards.is_empty(self) -> Bool {
  @crowding.is_empty() and @grounding is none and @short_chain is none and @ledges.is_empty()
}

pub fn find(plot: Plot, number: Number, mooring: Mooring) -> Hazards {
  claim result.is_empty() == promises.is_safe(plot.chart, number, mooring)
  claim promises.has_true_figures(plot.chart, number, mooring, result)
  claim result.crowding.is_empty() == every neighbor: Number {
    not promises.would_crowd(plot.chart, number, mooring, neighbor)
  }

  // The next claim covers this one, but without it `review.objections` and `Chart.try_boat` are
  // proved only by a long search.
  claim result.ledges.is_empty()
    == every ledge: LedgeNumber { not promises.is_threatened(plot.chart, mooring, ledge) }
  claim every ledge: LedgeNumber {
    result.ledges.any(found => found.ledge == ledge)
      == promises.is_threatened(plot.chart, mooring, ledge)
  }

  Hazards {
    crowding: crowding(plot, number, mooring),
    grounding: grounding(plot.chart.harbor, mooring),
    short_chain: short_chain(plot.chart.harbor, mooring),
    ledges: threats(plot, mooring),
  }
}

// The neighbors that are too close at low water, when the circles are widest.
fn crowding(plot: Plot, number: Number, mooring: Mooring) -> List<Crowding> {
  claim every found in result {
    promises.would_crowd(plot.chart, number, mooring, found.neighbor)
      and promises.gap(mooring, plot.chart.moorings.row(found.neighbor)) == found.gap
      and found.needed == promises.needed_gap(plot.chart, number, mooring, found.neighbor)
  }

  claim every neighbor: Number {
    if promises.would_crowd(plot.chart, number, mooring, neighbor) {
      result.any(found => found.neighbor == neighbor)
    }
  }

  chart = plot.chart
  circle = mooring.circle() else return []

  // A proposal that grows the circle would end its waivers, so it can't lean on them.
  keeps_waivers =
    mooring.swings_within(chart.harbor, chart.moorings.get(number)?.swing(chart.harbor))
  var too_close = List<Crowding>()
  for Plotted { number: neighbor, circle: theirs } in plot.circles {
    if neighbor == number or swing.has_gap(circle, theirs, chart.harbor.swing_clearance) {
      continue
    }

    gap = swing.gap(circle, theirs)
    needed = if keeps_waivers {
      clearance_between(chart, number, neighbor)
    } else {
      chart.harbor.swing_clearance
    }

    if gap < needed { too_close.push(Crowding { neighbor, gap, needed }) }
  }

  too_close
}

fn clearance_between(chart: Chart, a: Number, b: Number) -> Feet {
  waiver = chart.waivers.get(pair(a, b)) else return chart.harbor.swing_clearance
  min(waiver.clearance, chart.harbor.swing_clearance)
}

fn grounding(harbor: Harbor, mooring: Mooring) -> Grounding? {
  claim (result is not none) == promises.is_too_shallow(harbor, mooring)

  under_keel = mooring.depth - (try mooring.boat).draft
  if under_keel < harbor.keel_clearance {
    Grounding { under_keel, needed: harbor.keel_clearance }
  } else {
    none
  }
}

// A chain that can't reach the surface would pull the bow under, or lift the anchor.
fn short_chain(harbor: Harbor, mooring: Mooring) -> ShortChain? {
  claim (result is not none) == promises.is_too_short(harbor, mooring)

  (chain, needed) = ((try mooring.boat).chain, mooring.high_water(harbor))
  if chain < needed { ShortChain { chain, needed } } else { none }
}

// The ledges that the boat could swing onto, or too near, at low water.
fn threats(plot: Plot, mooring: Mooring) -> List<Threat> {
  claim every found in result {
    promises.is_threatened(plot.chart, mooring, found.ledge)
      and promises.is_true_threat(plot.chart, mooring, found)
  }

  claim every ledge: LedgeNumber {
    if promises.is_threatened(plot.chart, mooring, ledge) {
      result.any(found => found.ledge == ledge)
    }
  }

  (some(circle), some(boat)) = (mooring.circle(), mooring.boat) else return []
  plot.ledges.filter_map(
    near => near.ledge.threat(near.number, plot.chart.harbor, circle, boat.draft)
  )
}

// The moorings whose boats the ledge threatens.
pub fn threatened_by(chart: Chart, number: LedgeNumber, ledge: Ledge) -> List<Number> {
  proved require chart.ledges.row(number) == ledge

  claim every mooring_number: Number {
    result.has(mooring_number)
      == (chart.moorings.row(mooring_number) is some(mooring)
        and promises.is_threatened(chart, mooring, number))
  }

  var threatened = List<Number>()
  for row in chart.moorings.all() {
    mooring = row.value()
    (some(circle), some(boat)) = (mooring.circle(), mooring.boat) else continue
    if ledge.threat(number, chart.harbor, circle, boat.draft) is not none {
      threatened.push(row.key())
    }
  }

  threatened
}
