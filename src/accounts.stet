// Signing up, logging in and changing a password. An account can't be deleted, since others rely on
// its auctions and offers, and on its name staying with the same person.
import error
import server/account
import server/http { Anyone, NoLimit, Request, Response, SignedIn }
import server/members
import server/rules
import server/verbs { Verbs }
import ./state { State, database }

pub fn add_routes(edit router: http.Router<Text>) {
  router.write("POST /logout", log_out)

  // These hash a password, so they get a longer time limit.
  router.with(members.slow, group => {
    group.write("POST /join", join)
    group.write("POST /login", log_in)
    group.write("POST /password", change_password)
  })
}

// server/members limits the rate of these two itself.
fn join(_: Anyone<NoLimit>, request: Request) -> Response {
  login = members.login_in(request, "name")
  members.sign_up_and_log_in(request, login, database, (_, member) => {
    // Nobody can be invited by an unconfirmed address, and this service sends no mail to confirm
    // one.
    error.check(
      not member.unconfirmed,
      "A name can't be an email address, or have an @ after its first character.",
      code: "bad_name",
    )

    member.to_member().to_response()
  })
}

fn log_in(_: Anyone<NoLimit>, request: Request) -> Response {
  members.log_in_by_name(request, database)
}

// This ends all of the account's sessions, and begins a new one.
fn change_password(caller: SignedIn<Text>, request: Request) -> Response {
  old_password = account.password_in(request, "old_password")
  new_password = account.password_in(request, "new_password")
  members.new_password(request, caller, old_password, new_password, database, (_, member) => {
    member.to_response()
  })
}

fn log_out(caller: SignedIn<Text>, request: Request) -> Response {
  members.log_out(request, caller, database)
}

// Routes read the tables through this. The library checks a token as the headers arrive, and again
// for a write. But a read can hold back its body until its session has ended.
pub fn read_for<T: Copy + Owned>(
  caller: SignedIn<Text>,
  request: Request,
  f: pure fn(State) -> T fails error.Error,
) -> T {
  sessions = database.members().list_sessions(rules.caller(caller))
  if not sessions.any(session => session.is_current) {
    fail error.new(401, "the session has ended", code: "bad_key")
  }

  database.read(request, f)
}
