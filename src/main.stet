// Tells overloaded web servers which optional features to switch off, learns what each one costs,
// and restores them cautiously.
//
// What must never happen, and what stops it. A server that's alone is a pool of one, so the same
// code and claims cover both.
//
// Replies, by the claims in plan.stet and check_ins.stet:
// - A server is told to switch off an essential feature, or one that a running feature needs.
// - A pool's members are told different modes, with no change in between.
//
// Decisions, by the claims on `Dimmer.check_in` and what it calls, which are worded in src/claims:
// - servers.stet: A load over its limit is taken for a stray. One server's slow readings count
//   against another, or a restart lowers its own count.
// - relief.stet: An overloaded server gets no relief, even if it keeps restarting or falls silent.
//   One that's within its limits, or has a stray, loses features for no reason.
// - trials.stet: A restoration that brings the overload back, or that the server restarts under, is
//   kept, or is tried again too soon. A feature that's due never comes back.
// - learning.stet: A stray, or a reading under 10, teaches a cost.
// - All of them: Removing a feature that's off delays relief or a trial.
//
// Saved data, by `State.rules`, whichever route tries:
// - Someone changes another's site, or a maintainer changes its ranking.
// - A pool outlasts its last server, or a member loses its pool.
//
// Access, by the claims below and the limits in package.stet:
// - Someone reads another's site. Its rows only open for a Viewer.
// - A stranger joins without the code, if one is set. Only `accounts.join` makes accounts, and its
//   own claim says that the code is checked first.
// - The code is shown or logged. It's a Secret, which package.stet only lets join_code.stet read.

import cores
import settings
import system
import server/account
import server/api_keys
import server/auth
import server/config
import server/http
import server/members
import server/private_rows
import server/saved_state
import ./access
import ./accounts
import ./check_ins
import ./features
import ./history
import ./join_code
import ./maintainers
import ./reports
import ./server_keys
import ./sites
import ./state { database }

claim never uses private_rows.read_as except [
  access.viewer_for,
  access.viewer_for_key,
  state.State.rules,
]

claim never uses api_keys.create except [server_keys.create]

claim never uses members.sign_up_by_name except [accounts.join]
claim never uses account.sign_up_with_rules except [members.sign_up_by_name]
claim never uses members.add_account except [members.sign_up_by_name]

fn add_routes(edit router: http.Router<Text>) {
  accounts.add_routes(edit router)
  sites.add_routes(edit router)
  maintainers.add_routes(edit router)
  features.add_routes(edit router)
  server_keys.add_routes(edit router)
  check_ins.add_routes(edit router)
  reports.add_routes(edit router)
  history.add_routes(edit router)
  router.health("/healthz", () => true)
}

fn sign_in(request: http.SignInRequest) -> auth.SignIn<Text> {
  members.identify_caller(request, database.members())
}

fn main() {
  system.private_file_modes()  // so that this machine's other users can't read what it saves
  host = settings.host("HOST") else "127.0.0.1"
  port = settings.port("PORT") else 8080
  code = join_code.from_settings()
  http_config = http.Config { max_body: 65_536, logged_params: ["site"] }

  // Check the settings first, since opening the data may upgrade it, and that can't be undone.
  http_config.validate(host)
  with saved_state.Store = database.open(), settings.Given = settings.give(code) {
    cores.each(config.core_count(port), _ => {
      http.serve(
        host,
        port,
        http_config,
        sign_in,
        http.coded_errors,
        add_routes,
        store: database.upkeep(),
      )
    })
  }
}
