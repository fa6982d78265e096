// The routes that read the ledges, and those by which the harbormaster charts them.
import json { Json }
import server/http { Request, Response, SignedIn }
import server/verbs { Verbs }
import ./access { Harbormaster }
import ./feet { LedgeDepth }
import ./ledge { Ledge, LedgeName, LedgeNumber }
import ./outline { Outline }
import ./state { database }
import ./views { LedgeView, Page, Paging }

pub fn add_routes(edit router: http.Router<Text>) {
  router.read("GET /ledges", list)
  router.read("GET /ledges/:number", show)
  router.write("PUT /ledges/:number", set)
  router.write("DELETE /ledges/:number", remove)
}

fn list(_: SignedIn<Text>, request: Request, paging: Paging) -> Page<LedgeView> {
  database.read(request, state => {
    rows = state.chart.ledges.all()
    views.page(
      rows.page(paging.from, paging.limit, (number, _) => views.ledge(state.chart, number))
    )
  })
}

fn show(_: SignedIn<Text>, request: Request, number: LedgeNumber) -> LedgeView {
  database.read(request, state => views.ledge(state.chart, number))
}

data NewLedge is Json { name: LedgeName, depth: LedgeDepth, outline: Outline }

fn set(caller: Harbormaster, request: Request, number: LedgeNumber, new: NewLedge) -> Response {
  database.write(request, caller, (state, tx) => {
    access.check_role(tx, :harbormaster)
    state.chart.set_ledge(number, Ledge { name: new.name, depth: new.depth, outline: new.outline })
    http.json_of(200, views.ledge(state.chart, number))
  })
}

fn remove(caller: Harbormaster, request: Request, number: LedgeNumber) -> Response {
  database.write(request, caller, (state, tx) => {
    access.check_role(tx, :harbormaster)
    _ = state.chart.ledge(number)
    state.chart.remove_ledge(number)
    http.empty(204)
  })
}
