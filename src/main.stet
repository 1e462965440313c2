// A housing society's repair board. NOTES.md lists the rules that must always hold, and README.md
// says what's proved and what's only tested.
import cores
import settings
import system
import server/auth
import server/config
import server/http
import server/members
import server/saved_state
import ./accounts
import ./complaints
import ./fixtures
import ./job_routes
import ./ledger
import ./people
import ./privacy  // It's never called. This has it proved even if main is released by itself.
import ./state { database }
import ./terms

fn add_routes(edit router: http.Router<Text>) {
  accounts.add_routes(edit router)
  people.add_routes(edit router)
  fixtures.add_routes(edit router)
  terms.add_routes(edit router)
  complaints.add_routes(edit router)
  job_routes.add_routes(edit router)
  ledger.add_routes(edit router)
  router.health("/healthz", () => true)
}

fn sign_in(request: http.SignInRequest) -> auth.SignIn<Text> {
  members.identify_caller(request, database.members())
}

fn main() {
  system.private_file_modes()  // so that this machine's other users can't read what it saves
  host = settings.host("HOST") else "127.0.0.1"
  port = settings.port("PORT") else 8080
  http_config = http.Config { max_body: 65_536, logged_params: ["id"] }

  // Check the settings first, since opening the data may upgrade it, and that can't be undone.
  http_config.validate(host)
  with saved_state.Store = database.open() {
    people.add_treasurer_from_settings()
    if database.state().roles.size() == 0 {
      fail settings.invalid("TREASURER_NAME", "the first start needs it, and TREASURER_PASSWORD")
    }

    cores.each(config.core_count(port), _ => {
      http.serve(
        host,
        port,
        http_config,
        sign_in,
        http.coded_errors,
        add_routes,
        store: database.upkeep(),
      )
    })
  }
}
