// People's accounts and sessions.
import server/http { Anyone, NoLimit, Request, Response }
import server/members
import server/verbs { Verbs }
import ./database { accounts }

pub fn add_routes(edit router: http.Router<Text>) {
  router.with(members.slow, group => group.write("POST /join", join))
}

// server/members limits the rate of this itself.
fn join(_: Anyone<NoLimit>, request: Request) -> Response {
  members.sign_up_by_name(request, accounts)
}
