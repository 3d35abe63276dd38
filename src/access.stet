// Who is calling, and which rows they may reach. A statement takes each table from this module, and
// the library adds the team's condition, so a handler can't forget it.

import error
import json { Json }
import sha256
import sql { Row }
import uuid
import server/account
import server/api_keys_sql
import server/auth
import server/db { Tx }
import server/http { SignedIn }
import server/members
import server/members_sql
import server/owned
import server/row_ids
import server/tables { Admits, OfTenant }
import server/verbs
import ./database

pub fn sign_in(request: http.SignInRequest) -> auth.SignIn<Text> {
  person = members_sql.identify_caller(request, database.accounts)
  if person is not :unknown { return person }
  api_keys_sql.by_api_key(request.bearer(), members_sql.account_of)
}

// ## Callers
// Each is admitted to the team in the path. Anyone outside it gets 404, as if it didn't exist.

// From the least trusted to the most.
pub type Role = pipeline | engineer | owner
pub Role is Json
pub Role is Row

pub type PersonRole = Role where it != :pipeline, "must be engineer or owner"

data Membership is Row { role: Role }
type Seats = tables.Seats<Membership>

data InTeam { team: Text }

// Whether the database found that the caller is in the team with this id, in one of these roles.
spec fn was_seated(by: SignedIn<Text>, team_id: Str, team: owned.Tenant, roles: [Role]) -> Bool {
  any find_seat(_, person, asked, _) returned (found, membership) {
    identical(person, by)
      and asked == team_id
      and identical(found, team)
      and roles.has(membership.role)
  }
}

// It's a function of its own because a claim can't read what `admit_in` returns.
fn find_seat(
  edit tx: Tx,
  by: SignedIn<Text>,
  team_id: Str,
  lock: Bool,
) -> (owned.Tenant, Membership) {
  Seats.admit_in(edit tx, by.owner(), team_id, lock)
}

fn admit_as(
  edit tx: Tx,
  by: SignedIn<Text>,
  team_id: Str,
  roles: [Role],
  lock: Bool = true,
) -> owned.Tenant {
  (team, membership) = find_seat(edit tx, by, team_id, lock)
  if not roles.has(membership.role) { fail error.forbidden() }
  team
}

// Like `admit_as`, for roles that include a key's.
fn admit_maybe_key(edit tx: Tx, by: SignedIn<Text>, team_id: Str, roles: [Role]) -> owned.Tenant {
  admit_as(edit tx, by, team_id, roles) catch error.Error(refusal) {
    // A key that's in no team has been revoked since it signed in.
    if refusal.status == 404
        and api_keys_sql.caller_key_id(by) is not none
        and tx.one<Text>("select id from {teams_of(by)}") is none {
      fail revoked_key()
    }

    fail refusal
  }
}

fn revoked_key() -> error.Error { error.new(401, "sign in to do this", code: "bad_key") }

// Refuses them as the route would, but without waiting for anything. It admits nobody.
pub fn refuse_outsider(caller_id: Str, team_id: Str) {
  if caller_id.starts_with("key:") {
    team = owned.owner_by_row(Seats.whole(), "who", caller_id) else fail revoked_key()
    if team.id != team_id { fail error.not_found() }
  } else {
    team = error.found(owned.owner_by_row(Teams.whole(), "id", team_id))
    _ = error.found(db.one<Text>("select who from {Seats.readable(team)} where who = {caller_id}"))
  }
}

// One of the team's keys.
pub check Pipeline { team: owned.Tenant }

pub Pipeline is verbs.Caller<Text> {
  checks = ["in the team", "pipeline"]

  fn admit(take by: SignedIn<Text>, given: InTeam, edit tx: Tx) -> Pipeline {
    claim if succeeds { was_seated(old by, given.team, result.team, [:pipeline]) }

    Pipeline { team: admit_maybe_key(edit tx, by, given.team, [:pipeline]) }
  }
}

// A person in the team or one of its keys, who is asking for a verdict.
pub check Asker { caller: SignedIn<Text>, pub readonly team: owned.Tenant }

pub Asker is verbs.Caller<Text> {
  checks = ["in the team"]

  fn admit(take by: SignedIn<Text>, given: InTeam, edit tx: Tx) -> Asker {
    claim if succeeds {
      was_seated(old by, given.team, result.team, [:pipeline, :engineer, :owner])
    }

    team = admit_maybe_key(edit tx, by, given.team, [:pipeline, :engineer, :owner])
    Asker { caller: by, team }
  }
}

// Returns them with the role that they have now, or fails if they've been removed or revoked.
pub fn Asker.admit_again(self) -> Asker {
  db.snapshot(tx => Asker.admit(@caller, InTeam { team: @team.id }, edit tx))
}

// A person in the team, which includes its owners.
pub check Engineer { team: owned.Tenant }

pub Engineer is verbs.Caller<Text> {
  checks = ["in the team", "engineer"]

  fn admit(take by: SignedIn<Text>, given: InTeam, edit tx: Tx) -> Engineer {
    claim if succeeds {
      was_seated(old by, given.team, result.team, [:engineer, :owner])
    }

    Engineer { team: admit_as(edit tx, by, given.team, [:engineer, :owner]) }
  }
}

pub check Owner { pub readonly caller: SignedIn<Text>, pub readonly team: owned.Tenant }

pub Owner is verbs.Caller<Text> {
  checks = ["in the team", "engineer", "owner"]

  fn admit(take by: SignedIn<Text>, given: InTeam, edit tx: Tx) -> Owner {
    claim if succeeds { was_seated(old by, given.team, result.team, [:owner]) }

    team = admit_as(edit tx, by, given.team, [:owner])
    Owner { caller: by, team }
  }
}

// An owner whose team isn't locked yet, for revoking keys. A key's write holds the key while it
// waits for the team, so taking the team first would deadlock with each key that's busy.
pub check UnlockedOwner { caller: SignedIn<Text>, pub readonly team: owned.Tenant }

pub UnlockedOwner is verbs.Caller<Text> {
  checks = ["in the team", "engineer", "owner"]

  fn admit(take by: SignedIn<Text>, given: InTeam, edit tx: Tx) -> UnlockedOwner {
    claim if succeeds { was_seated(old by, given.team, result.team, [:owner]) }

    team = admit_as(edit tx, by, given.team, [:owner], lock: false)
    UnlockedOwner { caller: by, team }
  }
}

// Fails if they're no longer an owner by the time that it's their turn.
pub fn UnlockedOwner.lock_team(self, edit tx: Tx) -> Owner {
  Owner.admit(@caller, InTeam { team: @team.id }, edit tx)
}

// Something that an owner asked for, along with their password. It takes one of these to give
// anyone a place, a role or a key in a team, since those outlast a session that has been stolen.
pub type Confirmed<T> { pub readonly value: T }

// Call this on a route under `members.slow`.
pub fn Owner.confirm<T: Owned>(
  self,
  request: http.Request,
  password: account.Password,
  take value: T,
) -> Confirmed<T> {
  claim if succeeds {
    any members.confirm_caller<members_sql.Accounts>(_, by, _, _, grace) returned _ {
      identical(by, @caller) and grace == 0s
    }
  }

  members.confirm_caller(request, @caller, password, database.accounts)
  Confirmed { value }
}

// ## Teams and their people

pub type Teams {}

Teams is tables.OfTenant {
  name = "team"
  tenant_column = "id"
}

pub Teams is row_ids.Table {
  fn column() -> row_ids.Column { Teams.whole().ids_in("id") }
}

// Makes the caller the owner of a new team, and returns the place for that team's own row.
pub fn found_team(edit tx: Tx, founder: SignedIn<Text>) -> sql.Writable<Teams> {
  Teams.writable(owned.create_tenant(edit tx, founder.owner(), Role.owner.name))
}

pub fn teams_of(person: SignedIn<Text>) -> sql.Rows<Teams> {
  Teams.readable_in(Seats.tenants_of(person.owner()))
}

pub fn Pipeline.team_row(self) -> sql.Writable<Teams> { Teams.writable(@team) }
pub fn Owner.team_row(self) -> sql.Writable<Teams> { Teams.writable(@team) }

pub data Person is Json, Row { id: Text, name: Text, role: Role }

pub fn Engineer.people(self) -> sql.Rows<Person> {
  """
    select account.id, account.name, st_seat.role
    from {Seats.readable(@team)} join {members_sql.member_names()} account on account.id = st_seat.who
    """
}

// Keys have seats in the team too, which this leaves out.
fn Owner.seats(self) -> sql.Writable<Seats> {
  Seats.writable(@team).where("role <> {Role.pipeline}")
}

pub data RoleChange { person: Text, role: PersonRole }

pub fn Owner.set_role(self, change: Confirmed<RoleChange>) -> sql.Statement {
  "update {@seats()} set role = {change.value.role} where who = {change.value.person}"
}

pub fn Owner.remove(self, person: Str) -> sql.Statement {
  "delete from {@seats()} where who = {person}"
}

pub fn Owner.any_owner(self) -> sql.Statement<Text> {
  "select who from {@seats()} where role = {Role.owner} limit 1"
}

pub fn Owner.pipeline_rights<T>(self, _: Confirmed<T>) -> api_keys_sql.Rights {
  api_keys_sql.tenant_key_rights(@team, Role.pipeline.name, Role.all.map(role => role.name))
}

// A key's seat is named "key:" and its id. The library also knows who made each key, but doesn't
// let a transaction ask.
pub fn Owner.record_as_maker(self, key_id: Str) -> sql.Statement {
  "update {Seats.writable(@team)} set maker = {@caller.id} where who = 'key:' || {key_id}"
}

pub fn ids_of_keys_made_by(team: owned.Tenant, person: Str) -> sql.Statement<Text> {
  "select substr(who, length('key:') + 1) from {Seats.readable(team)} where maker = {person} order by who"
}

// ## Invitations

pub type Invitations {}

Invitations is tables.OfTenant {
  name = "invitation"
  tenant_column = "team"
}

pub fn Owner.invitations(self, _: Confirmed<PersonRole>) -> sql.Writable<Invitations> {
  Invitations.writable(@team)
}

pub fn Owner.cancel_invitations(self) -> sql.Statement {
  "delete from {Invitations.writable(@team)}"
}

// It's for a change of password, which has already waited for any invitation that the person was
// making. So it needn't lock a team, or wait for one that's renaming.
pub fn cancel_invitations_of_teams_owned_by(edit tx: Tx, person: SignedIn<Text>) {
  ids = tx.all<Text>("""
    select tenant from {Seats.rows_naming(person.owner())}
    where role = {Role.owner}
      and tenant in (select team from {Invitations.readable_in(Seats.tenants_of(person.owner()))})
    order by tenant
    """)
  for id in ids {
    team = error.found(owned.owner_by_row_in(edit tx, Teams.whole(), "id", id))
    tx.execute("delete from {Invitations.writable(team)}")
  }
}

// Spends the invitation that has this code, and gives the caller its role in its team. It mustn't
// lock the team, since src/turns.stet can't tell from the path which team's rename it would wait
// for. The invitation's row keeps it in order with other accepts, and with a cancellation.
pub fn join_team(edit tx: Tx, person: SignedIn<Text>, code: Str) -> row_ids.Id<Teams> {
  hash = sha256.sha256(code)
  team = error.found(owned.owner_by_row_in(edit tx, Invitations.whole(), "code_hash", hash))
  role = error.found(tx.execute_one<Role>("""
    delete from {Invitations.writable(team)} where code_hash = {hash} and expires_at > now()
    returning role
    """))
  _ = tx.execute_one<Role>("""
    insert into {Seats.writable(team)} (who, role) values ({person.id}, {role})
    on conflict (tenant, who) do nothing returning role
    """)
    else fail error.conflict("You're already in that team.", code: "already_in_team")
  row_ids.Id<Teams>(copy team.id)
}

// ## Windows

pub type Windows {}

Windows is tables.OfTenant {
  name = "metric_window"
  tenant_column = "team"

  // A window stays as it was stored, but for its release. `stet test` rejects a statement that
  // would change anything else.
  fixed = [
    "id", "service", "metric", "kind", "starts_at", "ends_at", "length_seconds", "mix", "figures",
  ]

  // A list of thresholds is found by a name too, but clearing one leaves every window.
  outlives = ["service", "release"]
}

pub Windows is row_ids.Table {
  Key = uuid.Uuid
  fn column() -> row_ids.Column { Windows.whole().ids_in("id") }
}

pub fn Pipeline.windows(self) -> sql.Writable<Windows> { Windows.writable(@team) }
pub fn Engineer.windows(self) -> sql.Rows<Windows> { Windows.readable(@team) }
pub fn Asker.windows(self) -> sql.Rows<Windows> { Windows.readable(@team) }
pub fn Owner.windows(self) -> sql.Writable<Windows> { Windows.writable(@team) }

// ## Thresholds

pub type ThresholdLists {}

ThresholdLists is tables.OfTenant {
  name = "threshold_list"
  tenant_column = "team"
}

pub fn Engineer.threshold_lists(self) -> sql.Rows<ThresholdLists> { ThresholdLists.readable(@team) }

pub fn Asker.threshold_lists(self) -> sql.Rows<ThresholdLists> { ThresholdLists.readable(@team) }

pub fn Owner.threshold_lists(self) -> sql.Writable<ThresholdLists> {
  ThresholdLists.writable(@team)
}
