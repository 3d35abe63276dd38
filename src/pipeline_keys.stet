// The keys that deployment pipelines sign in with. A key works until it's revoked, or the owner who
// made it leaves the team.
import error
import json { Json }
import server/account
import server/api_keys_sql { Key }
import server/auth
import server/db { Page, Tx }
import server/http { Request, Response }
import server/members
import server/members_sql
import server/owned
import server/verbs { Verbs }
import ./access { Confirmed, Owner, UnlockedOwner }
import ./database { accounts }

pub fn add_routes(edit router: http.Router<Text>) {
  router.with(members.slow, group => {
    group.change_after("POST /teams/:team/keys", confirm_password, add_key)
  })

  router.read("GET /teams/:team/keys", list_keys)
  router.change("DELETE /teams/:team/keys/:id", revoke_key)
}

type Label = Text where 1 <= it.char_count() <= 200

data NewKey is Json { label: Label, password: account.Password }

fn confirm_password(
  owner: Owner,
  _: http.CallKey,
  request: Request,
  new: NewKey,
) -> Confirmed<Label> {
  owner.confirm(request, new.password, new.label)
}

// Only the key's hash is stored, so this is the one time that it's shown.
fn add_key(owner: Owner, edit tx: Tx, label: Confirmed<Label>) -> Response {
  token = auth.new_prefixed_token("key_")
  options = api_keys_sql.Options { sessions: accounts.sessions() }
  rights = owner.pipeline_rights(label)
  key = api_keys_sql.add(edit tx, owner.caller, label.value, token, options, rights)
  tx.must_change(owner.record_as_maker(key.id))
  http.json(201, json.encode(key)).with_token("key", token)
}

fn list_keys(owner: Owner, paging: owned.Wanted<100>) -> Page<Key> {
  api_keys_sql.list(owner.team, paging.page(), members_sql.account_of)
}

fn revoke_key(unlocked: UnlockedOwner, edit tx: Tx, id: Str) {
  api_keys_sql.revoke(edit tx, unlocked.team, id)
  _ = unlocked.lock_team(edit tx)  // So nothing is revoked by someone who has just been removed.
}

pub fn revoke_all_made_by(edit tx: Tx, team: owned.Tenant, person: Str) {
  for id in tx.all<Text>(access.ids_of_keys_made_by(team, person)) {
    // If the team isn't locked, someone else may have just revoked it.
    api_keys_sql.revoke(edit tx, team, id) catch error.Error { status: 404, .. } {}
  }
}
