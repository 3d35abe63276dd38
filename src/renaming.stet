// Owners correct the name of a release that a pipeline stored under the wrong one.
import error
import json { Json }
import server/db { Tx }
import server/http
import server/verbs { Verbs }
import ./access { Owner }
import ./strict_names { StrictName }

// A large rename takes seconds, so src/turns.stet runs this route apart from its team's other
// writes.
pub const route = "POST /teams/:team/releases/rename"

pub fn add_routes(edit router: http.Router<Text>) { router.change(route, rename_release) }

data Rename is Json { service: StrictName, from: StrictName, to: StrictName }
data Renamed is Json { renamed: Int }

// The team is locked, so a batch is stored wholly before this or wholly after it.
fn rename_release(owner: Owner, edit tx: Tx, asked: Rename) -> Renamed {
  // An owner is only told that windows were renamed if the database changed that many, in one go.
  claim Tx.execute_and_count.calls.size <= 1
  claim if succeeds {
    asked.to != asked.from
      and any Tx.execute_and_count(_, _) returned count { count > 0 and result.renamed == count }
  }

  if asked.to == asked.from {
    fail error.with_field(error.bad_request("must differ from `from`"), "to")
  }

  renamed = tx.execute_and_count("""
    update {owner.windows()} set release = {asked.to}
    where service = {asked.service} and release = {asked.from}
    """) catch e {
    if e.cause is not :duplicate("windows_never_overlap") { fail e }
    fail error.conflict(
      "The two releases have windows of one metric that overlap, so nothing was renamed.",
      code: "overlap",
    )
  }

  if renamed == 0 { fail error.not_found() }
  Renamed { renamed }
}
