// The rows of invitations, and all that spends or cancels one.
part of access

pub type Invitations {}

Invitations is tables.OfTenant {
  name = "invitation"
  tenant_column = "team"
}

pub fn Owner.invitations(self, _: Confirmed<PersonRole>) -> sql.Writable<Invitations> {
  Invitations.writable(@team)
}

// Spends the invitation that has this code, and gives the caller its role in its team. It mustn't
// lock the team, since src/turns.stet can't tell from the path which team's rename it would wait
// for. The invitation's row keeps it in order with other accepts, and with a cancellation.
pub fn join_team(edit tx: Tx, person: SignedIn<Text>, code: Str) -> row_ids.Id<Teams> {
  hash = sha256.sha256(code)
  team = error.found(owned.owner_by_row_in(edit tx, Invitations.whole(), "code_hash", hash))
  role = error.found(tx.execute_one<Role>("""
    delete from {Invitations.writable(team)} where code_hash = {hash} and expires_at > now()
    returning role
    """))
  _ = tx.execute_one<Role>("""
    insert into {Seats.writable(team)} (who, role) values ({person.id}, {role})
    on conflict (tenant, who) do nothing returning role
    """)
    else fail error.conflict("You're already in that team.", code: "already_in_team")
  row_ids.Id<Teams>(copy team.id)
}

// ## Canceling

// Call this when anyone's access changes, so that they can't get it back with a code that they
// kept. Call it before changing their seat, since an accept locks its invitation and then the seat.
pub fn Owner.cancel_invitations(self, edit tx: Tx) { cancel_invitations_to(edit tx, @team) }

// It's for a change of password, which has already waited for any invitation that the person was
// making. So it needn't lock a team, or wait for one that's renaming.
pub fn cancel_invitations_of_teams_owned_by(edit tx: Tx, person: SignedIn<Text>) {
  ids = tx.all<Text>("""
    select tenant from {Seats.rows_naming(person.owner())}
    where role = {Role.owner}
      and tenant in (select team from {Invitations.readable_in(Seats.tenants_of(person.owner()))})
    order by tenant
    """)
  for id in ids {
    team = error.found(owned.owner_by_row_in(edit tx, Teams.whole(), "id", id))
    cancel_invitations_to(edit tx, team)
  }
}

fn cancel_invitations_to(edit tx: Tx, team: owned.Tenant) {
  tx.execute("delete from {Invitations.writable(team)}")
}
