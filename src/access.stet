// Who is calling, and which rows they may reach. A statement takes each table from this module, and
// the library adds the team's condition, so a handler can't forget it. This file admits callers,
// and its parts give them their rows.
part access/invitations, access/keys, access/teams, access/windows

import error
import json { Json }
import sha256
import sql { Row }
import uuid
import server/account
import server/api_keys_sql
import server/auth
import server/db { Tx }
import server/http { SignedIn }
import server/members
import server/members_sql
import server/owned
import server/row_ids
import server/tables { Admits, OfTenant }
import server/verbs
import ./database

pub fn sign_in(request: http.SignInRequest) -> auth.SignIn<Text> {
  person = members_sql.identify_caller(request, database.accounts)
  if person is not :unknown { return person }
  api_keys_sql.by_api_key(request.bearer(), members_sql.account_of)
}

// ## Callers
// Each is admitted to the team in the path. Anyone outside it gets 404, as if it didn't exist.

// From the least trusted to the most.
pub type Role = pipeline | engineer | owner
pub Role is Json
pub Role is Row

pub type PersonRole = Role where it != :pipeline, "must be engineer or owner"

data Membership is Row { role: Role }
type Seats = tables.Seats<Membership>

data InTeam { team: Text }

// Whether the database found that the caller is in the team with this id, in one of these roles.
spec fn was_seated(by: SignedIn<Text>, team_id: Str, team: owned.Tenant, roles: [Role]) -> Bool {
  any find_seat(_, person, asked, _) returned (found, membership) {
    identical(person, by)
      and asked == team_id
      and identical(found, team)
      and roles.has(membership.role)
  }
}

// It's a function of its own because a claim can't read what `admit_in` returns.
fn find_seat(
  edit tx: Tx,
  by: SignedIn<Text>,
  team_id: Str,
  lock: Bool,
) -> (owned.Tenant, Membership) {
  Seats.admit_in(edit tx, by.owner(), team_id, lock)
}

fn admit_as(
  edit tx: Tx,
  by: SignedIn<Text>,
  team_id: Str,
  roles: [Role],
  lock: Bool = true,
) -> owned.Tenant {
  (team, membership) = find_seat(edit tx, by, team_id, lock)
  if not roles.has(membership.role) { fail error.forbidden() }
  team
}

// Like `admit_as`, for roles that include a key's.
fn admit_maybe_key(edit tx: Tx, by: SignedIn<Text>, team_id: Str, roles: [Role]) -> owned.Tenant {
  admit_as(edit tx, by, team_id, roles) catch error.Error(refusal) {
    // A key that's in no team has been revoked since it signed in.
    if refusal.status == 404
        and is_key(by.id)
        and tx.one<Text>("select id from {teams_of(by)}") is none {
      fail revoked_key()
    }

    fail refusal
  }
}

// Refuses them as the route would, but without waiting for anything. It admits nobody.
pub fn refuse_outsider(caller_id: Str, team_id: Str) {
  if is_key(caller_id) {
    team = owned.owner_by_row(Seats.whole(), "who", caller_id) else fail revoked_key()
    if team.id != team_id { fail error.not_found() }
  } else {
    team = error.found(owned.owner_by_row(Teams.whole(), "id", team_id))
    _ = error.found(db.one<Text>("select who from {Seats.readable(team)} where who = {caller_id}"))
  }
}

// One of the team's keys.
pub check Pipeline { team: owned.Tenant }

pub Pipeline is verbs.Caller<Text> {
  checks = ["in the team", "pipeline"]

  fn admit(take by: SignedIn<Text>, given: InTeam, edit tx: Tx) -> Pipeline {
    claim if succeeds { was_seated(old by, given.team, result.team, [:pipeline]) }

    Pipeline { team: admit_maybe_key(edit tx, by, given.team, [:pipeline]) }
  }
}

// A person in the team or one of its keys, who is asking for a verdict.
pub check Asker { caller: SignedIn<Text>, pub readonly team: owned.Tenant }

pub Asker is verbs.Caller<Text> {
  checks = ["in the team"]

  fn admit(take by: SignedIn<Text>, given: InTeam, edit tx: Tx) -> Asker {
    claim if succeeds {
      was_seated(old by, given.team, result.team, [:pipeline, :engineer, :owner])
    }

    team = admit_maybe_key(edit tx, by, given.team, [:pipeline, :engineer, :owner])
    Asker { caller: by, team }
  }
}

// Returns them with the role that they have now, or fails if they've been removed or revoked.
pub fn Asker.admit_again(self) -> Asker {
  db.snapshot(tx => Asker.admit(@caller, InTeam { team: @team.id }, edit tx))
}

// A person in the team, which includes its owners.
pub check Engineer { team: owned.Tenant }

pub Engineer is verbs.Caller<Text> {
  checks = ["in the team", "engineer"]

  fn admit(take by: SignedIn<Text>, given: InTeam, edit tx: Tx) -> Engineer {
    claim if succeeds {
      was_seated(old by, given.team, result.team, [:engineer, :owner])
    }

    Engineer { team: admit_as(edit tx, by, given.team, [:engineer, :owner]) }
  }
}

pub check Owner { pub readonly caller: SignedIn<Text>, pub readonly team: owned.Tenant }

pub Owner is verbs.Caller<Text> {
  checks = ["in the team", "engineer", "owner"]

  fn admit(take by: SignedIn<Text>, given: InTeam, edit tx: Tx) -> Owner {
    claim if succeeds { was_seated(old by, given.team, result.team, [:owner]) }

    team = admit_as(edit tx, by, given.team, [:owner])
    Owner { caller: by, team }
  }
}

// An owner whose team isn't locked yet, for revoking keys. A key's write holds the key while it
// waits for the team, so taking the team first would deadlock with each key that's busy.
pub check UnlockedOwner { caller: SignedIn<Text>, pub readonly team: owned.Tenant }

pub UnlockedOwner is verbs.Caller<Text> {
  checks = ["in the team", "engineer", "owner"]

  fn admit(take by: SignedIn<Text>, given: InTeam, edit tx: Tx) -> UnlockedOwner {
    claim if succeeds { was_seated(old by, given.team, result.team, [:owner]) }

    team = admit_as(edit tx, by, given.team, [:owner], lock: false)
    UnlockedOwner { caller: by, team }
  }
}

// Fails if they're no longer an owner by the time that it's their turn.
pub fn UnlockedOwner.lock_team(self, edit tx: Tx) -> Owner {
  Owner.admit(@caller, InTeam { team: @team.id }, edit tx)
}

// Something that an owner asked for, along with their password. It takes one of these to give
// anyone a place, a role or a key in a team, since those outlast a session that has been stolen.
pub type Confirmed<T> { pub readonly value: T }

// Call this on a route under `members.slow`.
pub fn Owner.confirm<T: Owned>(
  self,
  request: http.Request,
  password: account.Password,
  take value: T,
) -> Confirmed<T> {
  claim if succeeds {
    any members.confirm_caller<members_sql.Accounts>(_, by, _, _, grace) returned _ {
      identical(by, @caller) and grace == 0s
    }
  }

  members.confirm_caller(request, @caller, password, database.accounts)
  Confirmed { value }
}
