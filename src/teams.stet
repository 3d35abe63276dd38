// Teams, which own everything in the archive.
import json { Json }
import sql { Row }
import server/db { Tx }
import server/http { Created, SignedIn }
import server/row
import server/row_ids { Id }
import server/verbs { Verbs }
import ./access { Teams }

pub fn add_routes(edit router: http.Router<Text>) { router.change("POST /teams", add_team) }

type TeamName = Text where 1 <= it.char_count() <= 100

data NewTeam is Json { name: TeamName }
data Team is Json, Row { id: Id<Teams>, name: Text }

// Two teams may have the same name, or a refusal would tell one that the other exists.
fn add_team(founder: SignedIn<Text>, edit tx: Tx, new: NewTeam) -> Created<Team> {
  teams = access.found_team(edit tx, founder)
  Created(
    row.required(tx.execute_one<Team>("insert into {teams} (name) values ({new.name}) returning *"))
  )
}
