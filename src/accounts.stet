// Signing up, logging in and logging out.
import error
import settings
import sha256
import server/account
import server/http { Anyone, NoLimit, Request, Response, SignedIn }
import server/members
import server/verbs { Verbs }
import ./state { database }

pub fn add_routes(edit router: http.Router<Text>) {
  router.write("POST /logout", log_out)

  // These hash a password, so they get a longer time limit.
  router.with(members.slow, group => {
    group.write("POST /join", join)
    group.write("POST /login", log_in)
  })
}

// What a new member has to know. If there's none, nobody can join.
pub type JoinCode { secret: settings.Secret? }

pub fn read_join_code() -> JoinCode {
  secret = settings.secret("JOIN_CODE")
  if secret is some(code) and code.expose().exact_bytes().size < 16 {
    fail settings.invalid("JOIN_CODE", "must have at least 16 bytes")
  }

  JoinCode { secret }
}

fn JoinCode.admits(self, sent: Str) -> Bool {
  claim result == (@secret is some(code) and sent == code.expose())

  @secret is some(code) and sha256.constant_time_eq(sent, code.expose())
}

// server/members limits the rate of sign-ups and logins itself.
fn join(_: Anyone<NoLimit>, request: Request) -> Response {
  claim before members.sign_up_and_log_in(_, _, _, _) { last JoinCode.admits(_, _) returned true }

  // This comes first, or a stranger could learn which names are taken.
  code = account.text_in(request, "code") catch error.Error { status: 400 | 415, .. } {
    fail bad_code()
  }

  if not settings.Given<JoinCode>.get().admits(code) { fail bad_code() }

  members.sign_up_and_log_in(request, members.login_in(request, "name"), database, (_, member) => {
    // The service can't confirm an address, and a director can't look up an unconfirmed one.
    if member.unconfirmed {
      fail error.new(400, "A name can't look like an email address.", code: "bad_name")
    }

    member.to_member().to_response()
  })
}

fn bad_code() -> error.Error {
  error.forbidden("The join code is missing or wrong.", code: "bad_code")
}

fn log_in(_: Anyone<NoLimit>, request: Request) -> Response {
  members.log_in_by_name(request, database)
}

fn log_out(caller: SignedIn<Text>, request: Request) -> Response {
  members.log_out(request, caller, database)
}
