// The routes for proposals that were held.
import error
import server/http { Request, Response, SignedIn }
import server/verbs { Verbs }
import ./access
import ./mooring { Number }
import ./state { database }
import ./views { Page, Paging, ProposalView }

pub fn add_routes(edit router: http.Router<Text>) {
  router.read("GET /proposals", list)
  router.read("GET /moorings/:number/proposal", show)
  router.write("DELETE /moorings/:number/proposal", withdraw)
}

fn list(_: SignedIn<Text>, request: Request, paging: Paging) -> Page<ProposalView> {
  database.read(request, state => {
    rows = state.chart.held.all()
    views.page(
      rows.page(paging.from, paging.limit, (number, _) => views.proposal(state.chart, number))
    )
  })
}

fn show(_: SignedIn<Text>, request: Request, number: Number) -> ProposalView {
  database.read(request, state => views.proposal(state.chart, number))
}

fn withdraw(caller: SignedIn<Text>, request: Request, number: Number) -> Response {
  database.write(request, caller, (state, tx) => {
    access.check_may_edit_boat(tx, state.chart.mooring(number))
    _ = error.found(state.chart.held.get(number))
    state.chart.drop_proposal(number)
    http.empty(204)
  })
}
