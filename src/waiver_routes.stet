// The routes by which the harbormaster lets two boats lie closer than the harbor's clearance.
import error
import json { Json }
import server/http { Request, Response, SignedIn }
import server/verbs { Verbs }
import ./access { Harbormaster }
import ./feet { Clearance }
import ./mooring { Number, Pair, Waiver, pair }
import ./state { database }
import ./views { Page, Paging }

pub fn add_routes(edit router: http.Router<Text>) {
  router.read("GET /waivers", list)
  router.write("PUT /waivers/:number/:neighbor", grant)
  router.write("DELETE /waivers/:number/:neighbor", revoke)
}

data WaiverView is Json { moorings: List<Number>, clearance: Clearance }

fn view(moorings: Pair, waiver: Waiver) -> WaiverView {
  WaiverView { moorings: [moorings.0, moorings.1], clearance: waiver.clearance }
}

fn list(_: SignedIn<Text>, request: Request, paging: Paging) -> Page<WaiverView> {
  database.read(request, state => {
    views.page(
      state.chart.waivers.all()
        .page(paging.from, paging.limit, (moorings, waiver) => view(moorings, waiver))
    )
  })
}

data Terms is Json { clearance: Clearance }

fn grant(
  caller: Harbormaster,
  request: Request,
  number: Number,
  neighbor: Number,
  terms: Terms,
) -> Response {
  database.write(request, caller, (state, tx) => {
    access.check_role(tx, :harbormaster)
    waiver = Waiver { clearance: terms.clearance }
    state.chart.grant_waiver(number, neighbor, waiver)
    http.json_of(200, view(pair(number, neighbor), waiver))
  })
}

fn revoke(caller: Harbormaster, request: Request, number: Number, neighbor: Number) -> Response {
  database.write(request, caller, (state, tx) => {
    access.check_role(tx, :harbormaster)
    _ = error.found(state.chart.waivers.get(pair(number, neighbor)))
    state.chart.revoke_waiver(number, neighbor)
    http.empty(204)
  })
}
