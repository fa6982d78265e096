// The routes by which divers correct where an anchor lies.
import json { Json }
import server/http { Created, Reply, Request, Response, SignedIn }
import server/verbs { Verbs }
import ./access { Diver }
import ./feet { Position }
import ./measured { MeasuredPosition }
import ./mooring { Number, Survey }
import ./plot { Plot }
import ./state { database }
import ./views { Page, Paging }

pub fn add_routes(edit router: http.Router<Text>) {
  router.read("GET /moorings/:number/surveys", list)
  router.write("POST /moorings/:number/surveys", record)
}

data SurveyView is Json { anchor: Position, diver: Text, recorded_at: Moment }

// The newest comes first.
fn list(_: SignedIn<Text>, request: Request, number: Number, paging: Paging) -> Page<SurveyView> {
  database.read(request, state => {
    _ = state.chart.mooring(number)
    rows = state.chart.surveys.all().under(number).reversed()
    views.page(rows.page(paging.from, paging.limit, (_, survey) => {
      SurveyView { anchor: survey.anchor, diver: survey.diver, recorded_at: survey.recorded_at }
    }))
  })
}

data Measurement is Json { anchor: MeasuredPosition }

fn record(diver: Diver, request: Request, number: Number, measured: Measurement) -> Response {
  database.write(request, diver.caller, (state, tx) => {
    access.check_role(tx, :diver)
    tx.allow_when_full()  // A measurement is recorded even when other writes are turned away.
    survey = Survey { anchor: measured.anchor.rounded(), diver: tx.user_id, recorded_at: tx.now }
    state.chart.record_survey(number, tx.new_id(), survey)
    Created(views.mooring(Plot(state.chart), number)).respond()
  })
}
