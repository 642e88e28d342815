// A service that compares publishers' sealed offers for a book. NOTES.md lists the rules that must
// always hold, and README.md says what checks each of them.

import cores
import settings
import system
import server/auth
import server/config
import server/http
import server/jobs
import server/members
import server/saved_state
import ./accounts
import ./agents
import ./auction_routes
import ./comparison
import ./offer_routes
import ./state { State, database }
import ./topping_routes

// Other people's offers are gathered only to name the leader, and for the agent after closing.
claim never uses State.bids except [State.opened_bids, State.pass_deadline]

// Approval is asked for only to create, replace or open a draft, and by the rule on those changes.
claim never uses settings.Given except [
  auction_routes.create,
  auction_routes.replace_draft,
  auction_routes.open,
  State.rules,
]

fn add_routes(edit router: http.Router<Text>) {
  accounts.add_routes(edit router)
  auction_routes.add_routes(edit router)
  offer_routes.add_routes(edit router)
  comparison.add_routes(edit router)
  topping_routes.add_routes(edit router)
  router.background(() => jobs.when_due(database, state => state.deadlines(), State.pass_deadline))
  router.health("/healthz", () => true)
}

fn sign_in(request: http.SignInRequest) -> auth.SignIn<Text> {
  members.identify_caller(request, database.members())
}

// HOSTS lists the names that the server answers to, AGENTS the accounts that may start an auction,
// and DATA is the folder for its data.
pub fn main() {
  system.private_file_modes()  // so that this machine's other users can't read what it saves
  host = settings.host("HOST") else "127.0.0.1"
  port = settings.port("PORT") else 8080
  http_config = http.Config { max_body: 262_144, logged_params: ["id"] }

  // Check the settings first, since opening the data may upgrade it, and that can't be undone.
  http_config.validate(host)
  with saved_state.Store = database.open() {
    with settings.Given = settings.give(agents.from_settings(host, database.members())) {
      cores.each(config.core_count(port), _ => {
        http.serve(
          host,
          port,
          http_config,
          sign_in,
          http.coded_errors,
          add_routes,
          store: database.upkeep(),
        )
      })
    }
  }
}
