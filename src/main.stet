// A shared mooring chart, served over HTTP. NOTES.md lists what must always hold, and README.md
// says how each of those rules is checked.
import cores
import settings
import system
import server/auth
import server/config
import server/http
import server/members
import server/saved_state
import ./access { Role }
import ./accounts
import ./boat_routes
import ./harbor_routes
import ./ledge_routes
import ./mooring_routes
import ./proposal_routes
import ./startup
import ./state { database }
import ./survey_routes
import ./waiver_routes

fn add_routes(edit router: http.Router<Text>) {
  accounts.add_routes(edit router)
  harbor_routes.add_routes(edit router)
  mooring_routes.add_routes(edit router)
  boat_routes.add_routes(edit router)
  proposal_routes.add_routes(edit router)
  survey_routes.add_routes(edit router)
  waiver_routes.add_routes(edit router)
  ledge_routes.add_routes(edit router)
  router.health("/healthz", () => true)
}

fn sign_in(request: http.SignInRequest) -> auth.SignIn<Text> {
  members.identify_caller(request, database.members())
}

fn main() {
  system.private_file_modes()  // so that this machine's other users can't read what it saves
  host = settings.host("HOST") else "127.0.0.1"
  port = settings.port("PORT") else 8080
  http_config = http.Config {
    max_body: 65_536,
    logged_params: ["number"],
    staff_role: Role.harbormaster.rank,
  }

  // Check the settings first, since opening the data may upgrade it, and that can't be undone.
  http_config.validate(host)
  harbormaster_plan = startup.from_settings()
  with saved_state.Store = database.open() {
    harbormaster_plan.carry_out()
    cores.each(config.core_count(port), _ => {
      http.serve(
        host,
        port,
        http_config,
        sign_in,
        http.coded_errors,
        add_routes,
        store: database.upkeep(),
      )
    })
  }
}
