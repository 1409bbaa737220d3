// Signing up, logging in and leaving.
import error
import settings
import server/account
import server/http { Anyone, NoLimit, Request, Response, SignedIn }
import server/members
import server/verbs { Verbs }
import ./join_code { JoinCode }
import ./state { database, State }

pub fn add_routes(edit router: http.Router<Text>) {
  router.write("POST /logout", log_out)

  // These hash a password, so they get a longer time limit.
  router.with(members.slow, group => {
    group.write("POST /join", join)
    group.write("POST /login", log_in)
    group.write("DELETE /me", leave)
  })

  members.on_removed(edit router, database, State.remove_member)
}

// server/members limits these two itself. Give any other route that lets anyone write a rate limit
// (`stet doc http.Limit`). A wrong join code isn't counted, since it hashes and saves nothing.
fn join(_: Anyone<NoLimit>, request: Request) -> Response {
  claim before members.sign_up_by_name(_, _) {
    any code_in(_) returned sent { JoinCode.admits(_, sent) returned true }
  }

  // This comes first, or the sign-up's 409 would tell a stranger which names are taken.
  if not settings.Given<JoinCode>.get().admits(code_in(request)) {
    fail error.forbidden("Joining takes the right code.", code: "wrong_code")
  }

  members.sign_up_by_name(request, database)
}

// A body that can't be read has no code, and nor does one whose `code` isn't text.
fn code_in(request: Request) -> Text? {
  account.text_if_sent(request, "code") catch _ { none }
}

fn log_in(_: Anyone<NoLimit>, request: Request) -> Response {
  members.log_in_by_name(request, database)
}

fn log_out(caller: SignedIn<Text>, request: Request) -> Response {
  members.log_out(request, caller, database)
}

// Ten minutes after logging in, a member has to send their password to do this.
fn leave(caller: SignedIn<Text>, request: Request) -> Response {
  password = account.password_if_sent(request)
  members.delete_account(request, caller, password, database, password_grace: 600s)
}
