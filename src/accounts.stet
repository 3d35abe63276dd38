// People's accounts and sessions.
import server/account
import server/http { Anyone, NoLimit, Request, Response, SignedIn }
import server/members
import server/verbs { Verbs }
import ./access
import ./database { accounts }
import ./turns

pub fn add_routes(edit router: http.Router<Text>) {
  router.write("POST /logout", log_out)

  // These hash a password, so they get a longer time limit.
  router.with(members.slow, group => {
    group.write("POST /join", join)
    group.write("POST /login", log_in)
    group.write("POST /password", change_password)
  })
}

// server/members limits the rate of these two itself.
fn join(_: Anyone<NoLimit>, request: Request) -> Response {
  members.sign_up_by_name(request, accounts)
}

fn log_in(_: Anyone<NoLimit>, request: Request) -> Response {
  members.log_in_by_name(request, accounts)
}

fn log_out(caller: SignedIn<Text>, request: Request) -> Response {
  turns.run_ending_sessions(caller.id, () => members.log_out(request, caller, accounts))
}

// Ends all of the caller's sessions, and replies with a new one. Whoever knew the old password may
// have made invitations with it, so those go too.
fn change_password(caller: SignedIn<Text>, request: Request) -> Response {
  (current, new) = (account.password_in(request), account.password_in(request, "new_password"))

  // A guess may have to wait for a minute, and mustn't keep the person from logging out meanwhile.
  members.confirm_password(request, caller, current, accounts)
  turns.run_ending_sessions(caller.id, () => {
    members.new_password(request, caller, current, new, accounts, (edit tx, member) => {
      access.cancel_invitations_of_teams_owned_by(edit tx, caller)
      member.to_response()
    })
  })
}
