// The rows of teams, and of the people in them.
part of access

pub type Teams {}

Teams is tables.OfTenant {
  name = "team"
  tenant_column = "id"
}

pub Teams is row_ids.Table {
  fn column() -> row_ids.Column { Teams.whole().ids_in("id") }
}

// Makes the caller the owner of a new team, and returns the place for that team's own row.
pub fn found_team(edit tx: Tx, founder: SignedIn<Text>) -> sql.Writable<Teams> {
  Teams.writable(owned.create_tenant(edit tx, founder.owner(), Role.owner.name))
}

pub fn teams_of(person: SignedIn<Text>) -> sql.Rows<Teams> {
  Teams.readable_in(Seats.tenants_of(person.owner()))
}

pub fn Pipeline.team_row(self) -> sql.Writable<Teams> { Teams.writable(@team) }
pub fn Owner.team_row(self) -> sql.Writable<Teams> { Teams.writable(@team) }

pub data Person is Json, Row { id: Text, name: Text, role: Role }

pub fn Engineer.people(self) -> sql.Rows<Person> {
  """
    select account.id, account.name, st_seat.role
    from {Seats.readable(@team)} join {members_sql.member_names()} account on account.id = st_seat.who
    """
}

// Keys have seats in the team too, which this leaves out.
fn Owner.seats(self) -> sql.Writable<Seats> {
  Seats.writable(@team).where("role <> {Role.pipeline}")
}

pub data RoleChange { person: Text, role: PersonRole }

pub fn Owner.set_role(self, change: Confirmed<RoleChange>) -> sql.Statement {
  "update {@seats()} set role = {change.value.role} where who = {change.value.person}"
}

pub fn Owner.remove(self, person: Str) -> sql.Statement {
  "delete from {@seats()} where who = {person}"
}

pub fn Owner.any_owner(self) -> sql.Statement<Text> {
  "select who from {@seats()} where role = {Role.owner} limit 1"
}
