// What callers are sent. These types are apart from the stored ones, so that a new stored field
// isn't sent by accident.
import error
import json { Json }
import server/http
import server/store
import ./feet { Chain, Depth, Feet, Position }
import ./hazards { Hazards }
import ./mooring { Boat, BoatChanges, Number, Proposal, Swing }
import ./plot { Plot }
import ./promises
import ./review

pub data BoatView is Json { name: Text, length: Feet, draft: Feet, chain: Feet }

fn boat_view(boat: Boat) -> BoatView {
  BoatView { name: boat.name, length: boat.length, draft: boat.draft, chain: boat.chain }
}

pub data MooringView {
  number: Number,
  owner: Text?,
  anchor: Position,
  depth: Depth,
  boat: BoatView?,
  swing: Swing?,
  hazards: Hazards,
}

pub MooringView is Json { writes_null = true }

// Fails with 404 if there's no such mooring.
pub fn mooring(plot: Plot, number: Number) -> MooringView {
  claim if plot.chart.moorings.row(number) is some(charted) {
    succeeds
      and result.hazards.is_empty() == promises.is_safe(plot.chart, number, charted)
      and every neighbor: Number {
        result.hazards.crowding.any(found => found.neighbor == neighbor)
          == promises.is_crowded(plot.chart, number, neighbor)
      }
  }

  row = plot.chart.mooring(number)
  MooringView {
    number,
    owner: row.owner,
    anchor: row.anchor,
    depth: row.depth,
    boat: row.boat.map(boat_view),
    swing: row.swing(plot.chart.harbor),
    hazards: hazards.find(plot, number, row),
  }
}

pub data ProposalView {
  id: Text,
  number: Number,
  changes: BoatChanges,
  proposed_at: Moment,
  hazards: Hazards,  // those that hold it
  longest_chain: Chain?,
}

pub ProposalView is Json { writes_null = true }

// The mooring's held proposal, judged against the chart as it is now. Fails with 404 if it has
// none.
pub fn proposal(plot: Plot, number: Number) -> ProposalView {
  claim if plot.chart.held.row(number) is some(waiting)
      and plot.chart.moorings.row(number) is some(charted)
      and waiting.changes.applied_to(charted.boat) is some(proposed) {
    succeeds
      and promises.is_longest_workable(plot.chart, number, charted, proposed, result.longest_chain)
      and result.hazards.is_empty() == promises.is_acceptable(plot.chart, number, proposed, none)
  }

  Proposal { id, changes, proposed_at } = error.found(plot.chart.held.get(number))
  (current, boat) = (plot.chart.mooring(number), plot.chart.proposed_boat(number, changes))
  ProposalView {
    id,
    number,
    changes,
    proposed_at,
    hazards: review.objections(plot, number, current, boat),
    longest_chain: review.longest_chain(plot, number, current, boat),
  }
}

pub type PageSize = Int where 1 <= it <= 100

// `from` is the `next` of the page before.
pub data Paging { from: Text = "", limit: PageSize = 50 }
pub Paging is http.Query

pub data Page<T> { items: List<T>, next: Text? }
pub Page<T: Json> is Json { writes_null = true }

pub fn page<T: Owned>(take rows: store.Page<T>) -> Page<T> {
  Page { items: rows.items, next: rows.next }
}
