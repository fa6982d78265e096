// The routes by which owners keep their boats and gear up to date.
import json { Json }
import server/http { Request, Response, SignedIn }
import server/verbs { Verbs }
import ./access
import ./mooring { BoatChanges, Number, Proposal }
import ./plot { Plot }
import ./state { database }
import ./views { MooringView, ProposalView }

pub fn add_routes(edit router: http.Router<Text>) {
  router.write("PATCH /moorings/:number/boat", change)
  router.write("DELETE /moorings/:number/boat", remove)
}

type Outcome = accepted(MooringView) | held(ProposalView)
Outcome is Json { tag = :member("status") }

fn change(
  caller: SignedIn<Text>,
  request: Request,
  number: Number,
  changes: BoatChanges,
) -> Response {
  database.write(request, caller, (state, tx) => {
    access.check_may_edit_boat(tx, state.chart.mooring(number))
    if state.chart.propose(number, Proposal { id: tx.new_id(), changes, proposed_at: tx.now }) {
      http.json_of(200, Outcome.accepted(views.mooring(Plot(state.chart), number)))
    } else {
      http.json_of(202, Outcome.held(views.proposal(Plot(state.chart), number)))
    }
  })
}

fn remove(caller: SignedIn<Text>, request: Request, number: Number) -> Response {
  database.write(request, caller, (state, tx) => {
    access.check_may_edit_boat(tx, state.chart.mooring(number))
    state.chart.remove_boat(number)
    http.empty(204)
  })
}
