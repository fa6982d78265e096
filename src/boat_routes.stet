// The routes by which owners keep their boats and gear up to date.
import error
import json { Json }
import server/http { Request, Response, SignedIn }
import server/verbs { Verbs }
import ./access
import ./feet { Chain }
import ./hazards { Hazards }
import ./mooring { BoatChanges, Number }
import ./review
import ./state { database }
import ./views { MooringView }

pub fn add_routes(edit router: http.Router<Text>) {
  router.write("PATCH /moorings/:number/boat", change)
  router.write("DELETE /moorings/:number/boat", remove)
}

data Held { hazards: Hazards, longest_chain: Chain? }
Held is Json { writes_null = true }

type Outcome = accepted(MooringView) | held(Held)
Outcome is Json { tag = :member("status") }

fn change(
  caller: SignedIn<Text>,
  request: Request,
  number: Number,
  changes: BoatChanges,
) -> Response {
  database.write(request, caller, (state, tx) => {
    mooring = state.chart.mooring(number)
    if not access.may_edit_boat(tx, mooring) { fail error.forbidden(code: "not_your_mooring") }
    boat = changes.applied_to(mooring.boat) else fail error.bad_request(
      "a new boat needs a name, a length, a draft and a chain",
      code: "incomplete_boat",
    )
    if state.chart.propose(number, boat) {
      return http.json_of(200, Outcome.accepted(views.mooring(state.chart, number)))
    }

    held = Held {
      hazards: review.objections(state.chart, number, mooring, boat),
      longest_chain: review.longest_chain(state.chart, number, mooring, boat),
    }

    http.json_of(202, Outcome.held(held))
  })
}

fn remove(caller: SignedIn<Text>, request: Request, number: Number) -> Response {
  database.write(request, caller, (state, tx) => {
    if not access.may_edit_boat(tx, state.chart.mooring(number)) {
      fail error.forbidden(code: "not_your_mooring")
    }

    state.chart.remove_boat(number)
    http.empty(204)
  })
}
