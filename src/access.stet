// Who is calling, and which rows they may reach. A statement takes each table from this module, and
// the library adds the team's condition, so a handler can't forget it.

import sql
import server/auth
import server/db { Tx }
import server/http { SignedIn }
import server/members_sql
import server/owned
import server/row_ids
import server/tables
import ./database

pub fn sign_in(request: http.SignInRequest) -> auth.SignIn<Text> {
  members_sql.identify_caller(request, database.accounts)
}

pub type Teams {}

Teams is tables.OfTenant {
  name = "team"
  tenant_column = "id"
}

pub Teams is row_ids.Table {
  fn column() -> row_ids.Column { Teams.whole().ids_in("id") }
}

// Makes the caller the owner of a new team, and returns the place for that team's own row.
pub fn found_team(edit tx: Tx, founder: SignedIn<Text>) -> sql.Writable<Teams> {
  Teams.writable(owned.create_tenant(edit tx, founder.owner(), "owner"))
}
