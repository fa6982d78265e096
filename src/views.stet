// What callers are sent. These types are apart from the stored ones, so that a new stored field
// isn't sent by accident.
import error
import json { Json }
import server/http
import server/store
import ./chart { Chart }
import ./feet { Chain, Depth, Feet, Position }
import ./hazards { Hazards }
import ./ledge { LedgeNumber }
import ./mooring { Boat, BoatChanges, Mooring, Number, Proposal, Swing }
import ./plot { Plot }
import ./promises
import ./review

pub data BoatView is Json { name: Text, length: Feet, draft: Feet, chain: Feet }

fn boat_view(boat: Boat) -> BoatView {
  BoatView { name: boat.name, length: boat.length, draft: boat.draft, chain: boat.chain }
}

pub data MooringView {
  number: Number,
  owner: Text?,
  anchor: Position,
  depth: Depth,
  boat: BoatView?,
  hauled: BoatView?,
  swing: Swing?,
  hazards: Hazards,
}

pub MooringView is Json { writes_null = true }

// Fails with 404 if there's no such mooring.
pub fn mooring(plot: Plot, number: Number) -> MooringView {
  claim if plot.chart.moorings.row(number) is some(charted) {
    succeeds
      and promises.are_its_hazards(plot.chart, number, charted, result.hazards)
      and promises.are_its_radii(plot.chart.harbor, charted, result.swing)
      and result.hauled == charted.hauled.map(boat => BoatView {
        name: boat.name,
        length: boat.length,
        draft: boat.draft,
        chain: boat.chain,
      })
  }

  row = plot.chart.mooring(number)
  MooringView {
    number,
    owner: row.owner,
    anchor: row.anchor,
    depth: row.depth,
    boat: row.boat.map(boat_view),
    hauled: row.hauled.map(boat_view),
    swing: row.swing(plot.chart.harbor),
    hazards: hazards.find(plot, number, row),
  }
}

pub data ProposalView {
  id: Text,
  number: Number,
  changes: BoatChanges,
  proposed_at: Moment,
  hazards: Hazards,  // those that hold it
  longest_chain: Chain?,
}

pub ProposalView is Json { writes_null = true }

// The mooring's held proposal, judged against the chart as it is now. Fails with 404 if it has
// none.
pub fn proposal(plot: Plot, number: Number) -> ProposalView {
  claim if plot.chart.held.row(number) is some(waiting)
      and plot.chart.moorings.row(number) is some(charted)
      and waiting.changes.applied_to(charted.boat) is some(proposed) {
    succeeds
      and promises.are_what_holds_it(plot.chart, number, charted, proposed, result.hazards)
      and promises.is_longest_workable(plot.chart, number, charted, proposed, result.longest_chain)
  }

  Proposal { id, changes, proposed_at } = error.found(plot.chart.held.get(number))
  (current, boat) = (plot.chart.mooring(number), plot.chart.proposed_boat(number, changes))
  ProposalView {
    id,
    number,
    changes,
    proposed_at,
    hazards: review.objections(plot, number, current, boat),
    longest_chain: review.longest_chain(plot, number, current, boat),
  }
}

pub data LedgeView is Json {
  number: LedgeNumber,
  name: Text,
  depth: Feet,
  outline: List<Position>,
  threatens: List<Number>,
}

// Fails with 404 if there's no such ledge.
pub fn ledge(chart: Chart, number: LedgeNumber) -> LedgeView {
  claim if chart.ledges.has(number) {
    succeeds and every mooring_number: Number {
      result.threatens.has(mooring_number)
        == (chart.moorings.row(mooring_number) is some(charted)
          and promises.is_threatened(chart, charted, number))
    }
  }

  row = chart.ledge(number)
  threatens = hazards.threatened_by(chart, number, row)
  LedgeView { number, name: row.name, depth: row.depth, outline: row.outline, threatens }
}

pub type PageSize = Int where 1 <= it <= 100

// `from` is the `next` of the page before.
pub data Paging { from: Text = "", limit: PageSize = 50 }
pub Paging is http.Query

pub data Page<T> { items: List<T>, next: Text? }
pub Page<T: Json> is Json { writes_null = true }

pub fn page<T: Owned>(take rows: store.Page<T>) -> Page<T> {
  Page { items: rows.items, next: rows.next }
}
