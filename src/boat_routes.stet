// The routes by which owners keep their boats and gear up to date.
import error
import server/http { Request, Response, SignedIn }
import server/verbs { Verbs }
import ./access
import ./mooring { BoatChanges, Number }
import ./state { database }
import ./views

pub fn add_routes(edit router: http.Router<Text>) {
  router.write("PATCH /moorings/:number/boat", change)
  router.write("DELETE /moorings/:number/boat", remove)
}

fn change(
  caller: SignedIn<Text>,
  request: Request,
  number: Number,
  changes: BoatChanges,
) -> Response {
  database.write(request, caller, (state, tx) => {
    mooring = state.chart.mooring(number)
    if not access.may_edit_boat(tx, mooring) { fail error.forbidden(code: "not_your_mooring") }
    boat = changes.applied_to(mooring.boat) else fail error.bad_request(
      "a new boat needs a name, a length, a draft and a chain",
      code: "incomplete_boat",
    )
    state.chart.set_boat(number, boat)
    http.json_of(200, views.mooring(state.chart, number))
  })
}

fn remove(caller: SignedIn<Text>, request: Request, number: Number) -> Response {
  database.write(request, caller, (state, tx) => {
    if not access.may_edit_boat(tx, state.chart.mooring(number)) {
      fail error.forbidden(code: "not_your_mooring")
    }

    state.chart.remove_boat(number)
    http.empty(204)
  })
}
