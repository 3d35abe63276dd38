// The way into a team. An owner hands someone a code, which works once, within a week.
import json { Json }
import server/account
import server/auth
import server/db { Tx }
import server/http { Request, Response, SignedIn }
import server/members
import server/row_ids { Id }
import server/verbs { Verbs }
import ./access { Confirmed, Owner, PersonRole, Teams }

pub fn add_routes(edit router: http.Router<Text>) {
  router.with(members.slow, group => {
    // A code is never stored, so a retry can't be sent the same one. It gets a new one.
    group.change_after("POST /teams/:team/invitations", confirm_password, invite, key: :ignored)
  })

  router.with(
    http.Options { sensitive: true },
    group => group.change("POST /invitations/accept", accept),
  )
}

const lifetime = 168h

data NewInvitation is Json { role: PersonRole, password: account.Password }

fn confirm_password(
  owner: Owner,
  _: http.CallKey,
  request: Request,
  new: NewInvitation,
) -> Confirmed<PersonRole> {
  owner.confirm(request, new.password, new.role)
}

fn invite(owner: Owner, edit tx: Tx, role: Confirmed<PersonRole>) -> Response {
  code = auth.new_token()
  tx.execute("delete from {owner.invitations(role)} where expires_at <= now()")
  tx.execute("""
    insert into {owner.invitations(role)} (code_hash, role, expires_at)
    values ({code.hash}, {role.value}, now() + {lifetime})
    """)
  http.json_with_token(201, "code", code)
}

data Invitation is Json { code: Text }
data Joined is Json { team: Id<Teams> }

fn accept(person: SignedIn<Text>, edit tx: Tx, invitation: Invitation) -> Joined {
  Joined { team: access.join_team(edit tx, person, invitation.code) }
}
