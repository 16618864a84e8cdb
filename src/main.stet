// A service that counts a wedding's meals against the plates guaranteed to its caterers. routes/
// has the HTTP API, state.stet has the data, and state/access.stet says who may do what. NOTES.md
// lists the rules that must always hold.

import cores
import settings
import system
import server/account
import server/auth
import server/config
import server/http
import server/members
import server/saved_state
import ./join_code { JoinCode }
import ./routes/accounts
import ./routes/advice
import ./routes/contracts
import ./routes/functions
import ./routes/households
import ./routes/scans
import ./routes/settlements
import ./routes/weddings
import ./state { database }

// Nobody is signed up but by a request to join, and only once the join code has admitted it.
claim before account.sign_up_with_rules(_, _, _, _, _) inside accounts.join {
  JoinCode.admits returned true
}

fn add_routes(edit router: http.Router<Text>) {
  accounts.add_routes(edit router)
  weddings.add_routes(edit router)
  contracts.add_routes(edit router)
  functions.add_routes(edit router)
  households.add_routes(edit router)
  advice.add_routes(edit router)
  scans.add_routes(edit router)
  settlements.add_routes(edit router)
  router.health("/healthz", () => true)
}

fn sign_in(request: http.SignInRequest) -> auth.SignIn<Text> {
  members.identify_caller(request, database.members())
}

// HOSTS lists the names that the server answers to, DATA is the folder for its data, and JOIN_CODE
// is needed to sign up.
fn main() {
  system.private_file_modes()  // so that this machine's other users can't read what it saves
  host = settings.host("HOST") else "127.0.0.1"
  port = settings.port("PORT") else 8080
  join_code = JoinCode.from_settings()

  http_config = http.Config { max_body: 65_536, logged_params: ["wedding"] }

  // Check the settings first, since opening the data may upgrade it, and that can't be undone.
  http_config.validate(host)
  with saved_state.Store = database.open(), settings.Given = settings.give(join_code) {
    cores.each(config.core_count(port), _ => {
      http.serve(
        host,
        port,
        http_config,
        sign_in,
        http.coded_errors,
        add_routes,
        store: database.upkeep(),
      )
    })
  }
}
