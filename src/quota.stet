// Limits how many windows a team keeps, so that a runaway pipeline can't fill the database.
import error
import settings
import sql
import server/db { Tx }
import server/row
import ./access { Teams }

pub type Quota { max_windows: Int }

pub fn from_settings() -> Quota {
  Quota { max_windows: settings.int("MAX_WINDOWS_PER_TEAM", min: 1) else 10_000_000 }
}

// Counts windows that this transaction adds, and fails if the team would have too many.
pub fn spend(edit tx: Tx, team: sql.Writable<Teams>, windows: Size) {
  total = row.required(
    tx.execute_one<Int>(
      "update {team} set window_count = window_count + {windows} returning window_count"
    )
  )
  if total > settings.Given<Quota>.get().max_windows {
    fail error.conflict("The team has no room for these windows.", code: "too_many_windows")
  }
}

pub fn refund_one(edit tx: Tx, team: sql.Writable<Teams>) {
  tx.must_change("update {team} set window_count = window_count - 1")
}
