// Signing up and logging in. An account can't be deleted or renamed, since that would shed the
// record of what its owner has seen.
import error
import json { Json }
import server/account { Password }
import server/http { Anyone, NoLimit, Request, Response, SignedIn }
import server/members
import server/verbs { Verbs }
import ./state { database }

pub fn add_routes(edit router: http.Router<Text>) {
  router.write("POST /logout", log_out)

  // These hash a password, so they get a longer time limit.
  router.with(members.slow, group => {
    group.write("POST /join", join)
    group.write("POST /login", log_in)
    group.write("POST /password", change_password)
  })
}

// server/members limits how often these two are called.
fn join(_: Anyone<NoLimit>, request: Request) -> Response {
  login = members.Login(account.text_in(request, "name"), account.password_in(request))
  members.sign_up_and_log_in(request, login, database, (_, member) => {
    // Nothing here confirms an address, so the admin's routes would never find this name.
    if member.unconfirmed {
      fail error.bad_request("a name can't be an e-mail address", code: "bad_name")
    }

    member.to_member().to_response()
  })
}

fn log_in(_: Anyone<NoLimit>, request: Request) -> Response {
  members.log_in_by_name(request, database)
}

fn log_out(caller: SignedIn<Text>, request: Request) -> Response {
  members.log_out(request, caller, database)
}

data PasswordChange is Json { password: Password, new_password: Password }

// This ends all of the caller's sessions, and the reply has a token for a new one.
fn change_password(caller: SignedIn<Text>, request: Request, change: PasswordChange) -> Response {
  members.new_password(
    request,
    caller,
    change.password,
    change.new_password,
    database,
    (_, member) => { member.to_response() },
  )
}
