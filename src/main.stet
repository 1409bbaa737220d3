// Tells overloaded web servers which optional features to switch off, learns what each one costs,
// and restores them cautiously.
//
// What must never happen, and what stops it:
// - A server is told to switch off an essential feature, or one that a running feature needs. The
//   claims in plan.stet and check_ins.stet rule that out.
// - A restoration that brings the overload back, or that the server restarts under, is kept, or is
//   tried again too soon. The claims on `Dimmer.check_in` rule that out.
// - An overloaded server gets no relief, even if it keeps restarting. A calm one loses features, or
//   one that's due never gets any back. The claims on `Dimmer.check_in` and `relief.propose` rule
//   those out.
// - A stray slow reading dims a server or teaches a cost, a load over its limit is taken for a
//   stray, or one server's slow readings count against another. The claims on `Policy.overload`,
//   `Dimmer.check_in` and `check_ins.apply` rule those out.
// - A restart lowers a server's count of slow readings, a member's silence loses the relief that
//   was put off for it, or removing a feature that's off delays relief or a trial. The claims on
//   `Dimmer.check_in` rule those out.
// - A reading under 10 teaches a cost. The claims on `Costs.learn` and `Dimmer.check_in` rule that
//   out.
// - A pool's members are told different modes, with no change in between. A pool has one dimmer,
//   and the claims on `Dimmer.check_in` and `check_ins.apply` tie each reply to it.
// - A pool breaks a rule that a server alone keeps. That server is a pool of one, so the same code
//   and claims cover both, for any members.
// - A pool outlasts its last server, or a member loses its pool. `State.rules` refuses that.
// - Someone reads another's site. Its rows only open for a Viewer, by the claim below.
// - Someone changes another's site, or a maintainer changes its ranking. `State.rules` refuses
//   that, whichever route tries.
// - A stranger joins without the code, if one is set. Only `accounts.join` makes accounts, by the
//   claims below, and its own claim says that the code is checked first.
// - The code is shown or logged. It's a Secret, which package.stet only lets join_code.stet read.

import cores
import settings
import system
import server/account
import server/api_keys
import server/auth
import server/config
import server/http
import server/members
import server/private_rows
import server/saved_state
import ./access
import ./accounts
import ./check_ins
import ./features
import ./history
import ./join_code
import ./maintainers
import ./reports
import ./server_keys
import ./sites
import ./state { database }

claim never uses private_rows.read_as except [
  access.viewer_for,
  access.viewer_for_key,
  state.State.rules,
]

claim never uses api_keys.create except [server_keys.create]

claim never uses members.sign_up_by_name except [accounts.join]
claim never uses account.sign_up_with_rules except [members.sign_up_by_name]
claim never uses members.add_account except [members.sign_up_by_name]

fn add_routes(edit router: http.Router<Text>) {
  accounts.add_routes(edit router)
  sites.add_routes(edit router)
  maintainers.add_routes(edit router)
  features.add_routes(edit router)
  server_keys.add_routes(edit router)
  check_ins.add_routes(edit router)
  reports.add_routes(edit router)
  history.add_routes(edit router)
  router.health("/healthz", () => true)
}

fn sign_in(request: http.SignInRequest) -> auth.SignIn<Text> {
  members.identify_caller(request, database.members())
}

fn main() {
  system.private_file_modes()  // so that this machine's other users can't read what it saves
  host = settings.host("HOST") else "127.0.0.1"
  port = settings.port("PORT") else 8080
  code = join_code.from_settings()
  http_config = http.Config { max_body: 65_536, logged_params: ["site"] }

  // Check the settings first, since opening the data may upgrade it, and that can't be undone.
  http_config.validate(host)
  with saved_state.Store = database.open(), settings.Given = settings.give(code) {
    cores.each(config.core_count(port), _ => {
      http.serve(
        host,
        port,
        http_config,
        sign_in,
        http.coded_errors,
        add_routes,
        store: database.upkeep(),
      )
    })
  }
}
