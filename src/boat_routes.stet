// The routes by which owners keep their boats and gear up to date.
import error
import json { Json }
import server/http { Request, Response, SignedIn }
import server/verbs { Verbs }
import ./access
import ./chart { Chart }
import ./mooring { BoatChanges, Number, Proposal }
import ./plot { Plot }
import ./state { database }
import ./views { MooringView, ProposalView }

pub fn add_routes(edit router: http.Router<Text>) {
  router.write("PATCH /moorings/:number/boat", change)
  router.write("DELETE /moorings/:number/boat", remove)
  router.write("POST /moorings/:number/boat/launch", launch)
}

type Outcome = accepted(MooringView) | held(ProposalView)
Outcome is Json { tag = :member("status") }

fn outcome(chart: Chart, number: Number, is_accepted: Bool) -> Response {
  if is_accepted {
    http.json_of(200, Outcome.accepted(views.mooring(Plot(chart), number)))
  } else {
    http.json_of(202, Outcome.held(views.proposal(Plot(chart), number)))
  }
}

fn change(
  caller: SignedIn<Text>,
  request: Request,
  number: Number,
  changes: BoatChanges,
) -> Response {
  database.write(request, caller, (state, tx) => {
    access.check_may_edit_boat(tx, state.chart.mooring(number))
    proposal = Proposal { id: tx.new_id(), changes, proposed_at: tx.now }
    is_accepted = state.chart.propose(number, proposal)
    outcome(state.chart, number, is_accepted)
  })
}

fn remove(caller: SignedIn<Text>, request: Request, number: Number) -> Response {
  database.write(request, caller, (state, tx) => {
    access.check_may_edit_boat(tx, state.chart.mooring(number))
    state.chart.remove_boat(number)
    http.empty(204)
  })
}

data NoFields is Json {}

fn launch(caller: SignedIn<Text>, request: Request, number: Number, body: http.Body) -> Response {
  if not body.bytes.is_empty() {
    _ = json.decode_strict<NoFields>(body.bytes) catch _ {
      fail error.bad_request("a launch takes no fields: to change any, send the whole boat instead")
    }
  }

  database.write(request, caller, (state, tx) => {
    access.check_may_edit_boat(tx, state.chart.mooring(number))
    is_accepted = state.chart.launch(number, tx.new_id(), tx.now)
    outcome(state.chart, number, is_accepted)
  })
}
