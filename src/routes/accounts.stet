// Signing up, logging in and logging out.
import error
import settings
import server/http { Anyone, NoLimit, Request, Response, SignedIn }
import server/members
import server/verbs { Verbs }
import ../join_code { JoinCode }
import ../state { database }

pub fn add_routes(edit router: http.Router<Text>) {
  router.write("POST /logout", log_out)

  // These hash a password, so they get a longer time limit.
  router.with(members.slow, group => {
    group.write("POST /join", join)
    group.write("POST /login", log_in)
  })
}

// server/members limits the rate of these two itself. A wrong join code never gets that far.
fn join(_: Anyone<NoLimit>, request: Request) -> Response {
  // A header that's repeated or isn't text is as wrong as any other.
  sent = request.header("join-code") catch error.Error { status: 400, .. } { none }

  // This comes before the body is read, so that a refusal can't show whether the name is taken.
  if not settings.Given<JoinCode>.get().admits(sent) {
    fail error.forbidden("signing up needs the right join-code header", code: "join_code")
  }

  members.sign_up_by_name(request, database)
}

fn log_in(_: Anyone<NoLimit>, request: Request) -> Response {
  members.log_in_by_name(request, database)
}

fn log_out(caller: SignedIn<Text>, request: Request) -> Response {
  members.log_out(request, caller, database)
}
