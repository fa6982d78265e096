// The routes for proposals that were held.
import error
import json { Json }
import server/http { Request, Response, SignedIn }
import server/verbs { Verbs }
import ./access { Harbormaster }
import ./mooring { Number }
import ./plot { Plot }
import ./review { WaiverOffer }
import ./state { database }
import ./views { Page, Paging, ProposalView }

pub fn add_routes(edit router: http.Router<Text>) {
  router.read("GET /proposals", list)
  router.read("GET /moorings/:number/proposal", show)
  router.write("DELETE /moorings/:number/proposal", withdraw)
  router.write("POST /moorings/:number/proposal/accept", accept)
}

fn list(_: SignedIn<Text>, request: Request, paging: Paging) -> Page<ProposalView> {
  database.read(request, state => {
    (plot, rows) = (Plot(state.chart), state.chart.held.all())
    views.page(rows.page(paging.from, paging.limit, (number, _) => views.proposal(plot, number)))
  })
}

fn show(_: SignedIn<Text>, request: Request, number: Number) -> ProposalView {
  database.read(request, state => views.proposal(Plot(state.chart), number))
}

fn withdraw(caller: SignedIn<Text>, request: Request, number: Number) -> Response {
  database.write(request, caller, (state, tx) => {
    access.check_may_edit_boat(tx, state.chart.mooring(number))
    _ = error.found(state.chart.held.get(number))
    state.chart.drop_proposal(number)
    http.empty(204)
  })
}

// The id is that of the proposal which the harbormaster read, in case the owner has sent another.
data Acceptance is Json { id: Text, waiver: WaiverOffer? }

fn accept(
  caller: Harbormaster,
  request: Request,
  number: Number,
  acceptance: Acceptance,
) -> Response {
  database.write(request, caller, (state, tx) => {
    access.check_role(tx, :harbormaster)
    state.chart.accept(number, acceptance.id, acceptance.waiver)
    http.json_of(200, views.mooring(Plot(state.chart), number))
  })
}
