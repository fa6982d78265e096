// The routes that read the moorings, and those by which the harbormaster keeps them.
import error
import json { Json }
import server/http { Created, Reply, Request, Response }
import server/verbs { Verbs }
import ./access { Harbormaster }
import ./feet { Depth, Position }
import ./mooring { Number }
import ./state { database }

pub fn add_routes(edit router: http.Router<Text>) { router.write("POST /moorings", add) }

data NewMooring is Json { number: Number, anchor: Position, depth: Depth }

fn add(caller: Harbormaster, request: Request, new: NewMooring) -> Response {
  database.write(request, caller, (state, _) => {
    if not state.chart.add_mooring(new.number, new.anchor, new.depth) {
      fail error.conflict("another mooring has that number", code: "number_taken")
    }

    Created(new).respond()
  })
}
