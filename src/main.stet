// An HTTP service that releases cricket commentary in step with each language's delayed broadcast.
// NOTES.md lists the rules that must always hold, and README.md says how each is checked.

import cores
import settings
import system
import server/auth
import server/config
import server/http
import server/members
import server/private_rows
import server/saved_state
import ./access
import ./accounts
import ./airtime
import ./commentary
import ./feeds
import ./join_code
import ./matches
import ./returns
import ./scoring
import ./state { database }

// These are the only ways to look at a match's play, whatever routes are added later.
claim never uses private_rows.read_as except [
  access.crew_for,
  access.writer_for,
  access.audience_for,
  state.State.rules,
]

// An entry has the clock's time. `State.rules` can only tell that to within a minute.
claim before scoring.enter(_, _, _, entry) {
  any airtime.time_of(_) returned now { entry.at == now }
}

// No route can give an account to a request that the join code hasn't let in.
claim before members.sign_up_by_name(request, _) { access.permit_joining(request) returned _ }
claim never uses members.sign_up_and_log_in except [members.sign_up_by_name]
claim never uses members.sign_up except [members.sign_up_by_name]
claim never uses members.add_account except [members.sign_up_by_name]

fn add_routes(edit router: http.Router<Text>) {
  // If the store is rewriting its log when the largest correction lands, whichever write comes next
  // has to copy that too, which takes longer than the usual limit.
  router.with(http.Options { cpu: 5s }, group => {
    accounts.add_routes(edit group)
    matches.add_routes(edit group)
    scoring.add_routes(edit group)
    commentary.add_routes(edit group)
  })

  feeds.add_routes(edit router)
  router.health("/healthz", () => true)
}

fn sign_in(request: http.SignInRequest) -> auth.SignIn<Text> {
  members.identify_caller(request, database.members())
}

// HOSTS lists the names that the server answers to, and DATA is the folder for its data. If
// JOIN_CODE is set, only those who know it may join.
pub fn main() {
  system.private_file_modes()  // so that this machine's other users can't read what it saves
  host = settings.host("HOST") else "127.0.0.1"
  port = settings.port("PORT") else 8080
  code = join_code.from_settings()

  http_config = http.Config {
    max_body: 65_536,
    logged_params: ["id"],  // The log shows each write's :id, so it mustn't be a secret.
  }

  store_options = saved_state.Options { max_change_bytes: returns.max_review_bytes }

  // Check the settings first, since opening the data may upgrade it, and that can't be undone.
  http_config.validate(host)
  with saved_state.Store = database.open(store_options),
      settings.Given = settings.give(code),
      airtime.Pauses = airtime.PauseList() {
    // Up to four cores serve requests.
    cores.each(config.core_count(port), _ => {
      http.serve(
        host,
        port,
        http_config,
        sign_in,
        http.coded_errors,
        add_routes,
        store: database.upkeep(),
      )
    })
  }
}
