// The routes that read the moorings, and those by which the harbormaster keeps them.
import error
import json { Json }
import server/http { Created, Reply, Request, Response, SignedIn }
import server/verbs { Verbs }
import ./access { Harbormaster }
import ./feet { Depth, Position }
import ./mooring { Number }
import ./plot { Plot }
import ./state { database }
import ./views { MooringView, Page, Paging }

pub fn add_routes(edit router: http.Router<Text>) {
  router.read("GET /moorings", list)
  router.read("GET /moorings/:number", show)
  router.read("GET /hazards", list_at_risk)
  router.write("POST /moorings", add)
  router.write("PATCH /moorings/:number", change)
  router.write("DELETE /moorings/:number", remove)
}

fn list(_: SignedIn<Text>, request: Request, paging: Paging) -> Page<MooringView> {
  database.read(request, state => {
    (plot, rows) = (Plot(state.chart), state.chart.moorings.all())
    views.page(rows.page(paging.from, paging.limit, (number, _) => views.mooring(plot, number)))
  })
}

fn list_at_risk(_: SignedIn<Text>, request: Request, paging: Paging) -> Page<MooringView> {
  database.read(request, state => {
    plot = Plot(state.chart)
    views.page(state.chart.moorings.all().page(paging.from, paging.limit, (number, _) => {
      view = views.mooring(plot, number)
      if view.hazards.is_empty() { none } else { some(view) }
    }))
  })
}

fn show(_: SignedIn<Text>, request: Request, number: Number) -> MooringView {
  database.read(request, state => views.mooring(Plot(state.chart), number))
}

data NewMooring is Json { number: Number, anchor: Position, depth: Depth }

fn add(caller: Harbormaster, request: Request, new: NewMooring) -> Response {
  database.write(request, caller, (state, tx) => {
    access.check_role(tx, :harbormaster)
    if not state.chart.add_mooring(new.number, new.anchor, new.depth) {
      fail error.conflict("another mooring has that number", code: "number_taken")
    }

    Created(views.mooring(Plot(state.chart), new.number)).respond()
  })
}

// A null owner leaves the mooring with none.
data MooringChanges { depth: Depth?, owner: Text?? }
MooringChanges is Json { null_is_none = false }

fn change(
  caller: Harbormaster,
  request: Request,
  number: Number,
  changes: MooringChanges,
) -> Response {
  database.write(request, caller, (state, tx) => {
    access.check_role(tx, :harbormaster)
    if changes.depth is some(depth) { state.chart.set_depth(number, depth) }
    if changes.owner is some(owner) {
      if owner is some(id) and tx.members.get(id) is none {
        fail error.bad_request("the owner isn't a member", code: "no_such_member")
      }

      state.chart.set_owner(number, owner)
    }

    http.json_of(200, views.mooring(Plot(state.chart), number))
  })
}

fn remove(caller: Harbormaster, request: Request, number: Number) -> Response {
  database.write(request, caller, (state, tx) => {
    access.check_role(tx, :harbormaster)
    state.chart.remove_mooring(number)
    http.empty(204)
  })
}
