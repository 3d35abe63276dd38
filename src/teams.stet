// Teams, which own everything in the archive, and the people in them.
import error
import json { Json }
import sql { Row }
import server/account
import server/db { Page, Tx }
import server/http { Created, Request, SignedIn }
import server/members
import server/owned
import server/row
import server/row_ids { Id }
import server/verbs { Verbs }
import ./access { Confirmed, Engineer, Owner, Person, PersonRole, RoleChange, Teams, UnlockedOwner }
import ./pipeline_keys

pub fn add_routes(edit router: http.Router<Text>) {
  router.change("POST /teams", add_team)
  router.read("GET /teams", list_teams)
  router.query("GET /teams/:team/people", list_people)
  router.with(members.slow, group => {
    group.change_after("PUT /teams/:team/people/:id", confirm_password, set_role)
  })

  router.change("DELETE /teams/:team/people/:id", remove_person)
}

type TeamName = Text where 1 <= it.char_count() <= 100

data NewTeam is Json { name: TeamName }
data Team is Json, Row { id: Id<Teams>, name: Text }

// Two teams may have the same name, or a refusal would tell one that the other exists.
fn add_team(founder: SignedIn<Text>, edit tx: Tx, new: NewTeam) -> Created<Team> {
  teams = access.found_team(edit tx, founder)
  Created(
    row.required(tx.execute_one<Team>("insert into {teams} (name) values ({new.name}) returning *"))
  )
}

fn list_teams(person: SignedIn<Text>, paging: owned.Wanted<100>) -> Page<Team> {
  db.page<Team>(access.teams_of(person), "name, id", paging.page())
}

fn list_people(engineer: Engineer, edit tx: Tx, paging: owned.Wanted<100>) -> Page<Person> {
  tx.page<Person>(engineer.people(), "name", paging.page())
}

data NewRole is Json { role: PersonRole, password: account.Password }

fn confirm_password(
  owner: Owner,
  _: http.CallKey,
  request: Request,
  id: Str,
  new: NewRole,
) -> Confirmed<RoleChange> {
  owner.confirm(request, new.password, RoleChange { person: id, role: new.role })
}

fn set_role(owner: Owner, edit tx: Tx, change: Confirmed<RoleChange>) {
  owner.cancel_invitations(edit tx)
  tx.must_change(owner.set_role(change))
  check_has_owner(owner, edit tx)
}

fn remove_person(unlocked: UnlockedOwner, edit tx: Tx, id: Str) {
  pipeline_keys.revoke_all_made_by(edit tx, unlocked.team, id)
  owner = unlocked.lock_team(edit tx)

  // They may have made another in the meantime.
  pipeline_keys.revoke_all_made_by(edit tx, owner.team, id)
  owner.cancel_invitations(edit tx)
  tx.must_change(owner.remove(id))
  check_has_owner(owner, edit tx)
}

// The team is locked, so two owners who leave at once can't each count on the other.
fn check_has_owner(owner: Owner, edit tx: Tx) {
  if tx.one<Text>(owner.any_owner()) is none {
    fail error.conflict("A team needs at least one owner.", code: "last_owner")
  }
}
