// The Earthquake Bulletin Prompter. NOTES.md lists the rules that must always hold, and README.md
// says how each is checked.

import cores
import settings
import system
import server/auth
import server/config
import server/http
import server/members
import server/private_rows
import server/saved_state
import ./access
import ./accounts
import ./debrief
import ./drills
import ./prompter
import ./proofs/privacy
import ./rehearsals
import ./state { database }

// Apart from the store's rules, only access.stet can open a saved row, and its claims say for whom.
claim never uses private_rows.read_as except [
  access.viewer_for,
  access.writer_for,
  access.seat,
  state.State.rules,
]

// Only these open a row. So the one way to another member's drill is `Seat.whole_drill`, and the
// only ways to that give its title, or the drill as far as it has gone.
claim never uses private_rows.Private.read except [
  access.read_drill,
  access.seat,
  access.Seat.drill,
  access.Seat.saved_stopwatch,
  access.Seat.title,
  access.Seat.transcript,
  state.State.rules,
]

claim never uses private_rows.Private.read_for_index except [state.RehearsalIndexes.add_keys]

// proofs/privacy.stet covers each of these. Add to it any other reply that needs the drill.
claim never uses access.Seat.drill except [
  prompter.cue_reply,
  debrief.lines_reply,
  debrief.waits_reply,
]

fn add_routes(edit router: http.Router<Text>) {
  accounts.add_routes(edit router)
  drills.add_routes(edit router)
  rehearsals.add_routes(edit router)
  prompter.add_routes(edit router)
  debrief.add_routes(edit router)
  router.health("/healthz", () => true)
}

fn sign_in(request: http.SignInRequest) -> auth.SignIn<Text> {
  members.identify_caller(request, database.members())
}

// HOSTS lists the names that the server answers to, and DATA is the folder for its data.
fn main() {
  system.private_file_modes()  // so that this machine's other users can't read what it saves
  host = settings.host("HOST") else "127.0.0.1"
  port = settings.port("PORT") else 8080

  http_config = http.Config {
    max_body: 65_536,
    calls_per_tenant: 8,
    logged_params: ["id"],  // The log shows each write's :id, so it mustn't be a secret.
  }

  // Check the settings first, since opening the data may upgrade it, and that can't be undone.
  http_config.validate(host)
  with saved_state.Store = database.open() {
    // Up to four cores serve requests. They share what's provided above, and each has its own
    // copy of anything that's created inside this call.
    cores.each(config.core_count(port), _ => {
      http.serve(
        host,
        port,
        http_config,
        sign_in,
        http.coded_errors,
        add_routes,
        store: database.upkeep(),
      )
    })
  }
}
