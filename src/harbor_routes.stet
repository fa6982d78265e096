// The routes for the tide and the clearances.
import server/http { Request, Response, SignedIn }
import server/verbs { Verbs }
import ./access { Harbormaster }
import ./harbor { Harbor }
import ./state { database }

pub fn add_routes(edit router: http.Router<Text>) {
  router.read("GET /harbor", show)
  router.write("PATCH /harbor", change)
}

fn show(_: SignedIn<Text>) -> Harbor { database.state().chart.harbor }

fn change(caller: Harbormaster, request: Request, patch: http.Patch<Harbor>) -> Response {
  database.write(request, caller, (state, tx) => {
    access.check_role(tx, :harbormaster)

    // allow(mass-assignment): every field of a Harbor is the harbormaster's to set.
    state.chart.set_harbor(patch.applied_to(state.chart.harbor))
    http.json_of(200, state.chart.harbor)
  })
}
