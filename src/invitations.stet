// The way into a team. An owner hands someone a code, which works once, within a week.
import json { Json }
import server/auth
import server/db { Tx }
import server/http { Response, SignedIn }
import server/row_ids { Id }
import server/verbs { Verbs }
import ./access { Owner, PersonRole, Teams }

pub fn add_routes(edit router: http.Router<Text>) {
  // A code is never stored, so a retry can't be sent the same one. It gets a new one.
  router.change("POST /teams/:team/invitations", invite, key: :ignored)
  router.with(
    http.Options { sensitive: true },
    group => group.change("POST /invitations/accept", accept),
  )
}

const lifetime = 168h

data NewInvitation is Json { role: PersonRole }

fn invite(owner: Owner, edit tx: Tx, new: NewInvitation) -> Response {
  code = auth.new_token()
  tx.execute("delete from {owner.invitations()} where expires_at <= now()")
  tx.execute("""
    insert into {owner.invitations()} (code_hash, role, expires_at)
    values ({code.hash}, {new.role}, now() + {lifetime})
    """)
  http.json_with_token(201, "code", code)
}

data Invitation is Json { code: Text }
data Joined is Json { team: Id<Teams> }

fn accept(person: SignedIn<Text>, edit tx: Tx, invitation: Invitation) -> Joined {
  Joined { team: access.join_team(edit tx, person, invitation.code) }
}

// Call this when anyone's access changes, so that they can't get it back with a code that they
// kept.
pub fn cancel_all(owner: Owner, edit tx: Tx) { tx.execute(owner.cancel_invitations()) }
