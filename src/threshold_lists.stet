// Owners set a service's thresholds, and engineers read them.
import json { AsText, Json }
import server/db { Tx }
import server/http
import server/verbs { Verbs }
import ./access { Engineer, Owner }
import ./body_limits
import ./names { LooseName }
import ./parameters { Understood }
import ./strict_names { StrictName }
import ./threshold { Threshold, Thresholds }

pub fn add_routes(edit router: http.Router<Text>) {
  // A full list of the longest names has to fit, even if they're escaped.
  router.with(http.Options { max_body: body_limits.largest }, group => {
    group.change("PUT /teams/:team/thresholds", set_thresholds)
  })

  router.query("GET /teams/:team/thresholds", show_thresholds)
}

data NewList is Json { service: StrictName, thresholds: Thresholds }

fn set_thresholds(owner: Owner, edit tx: Tx, new: NewList) {
  lists = owner.threshold_lists()
  tx.execute("delete from {lists} where service = {new.service}")
  if new.thresholds.is_empty() { return }
  tx.execute(
    "insert into {lists} (service, thresholds) values ({new.service}, {AsText(new.thresholds)})"
  )
}

data OfService is http.Query { service: LooseName }

OfService is parameters.Listed {
  names = ["service"]
  refusal = "isn't a parameter of a request for thresholds, which takes only service"
}

data ShownList is Json { service: LooseName, thresholds: List<Threshold> }

fn show_thresholds(
  engineer: Engineer,
  edit tx: Tx,
  _: Understood<OfService>,
  asked: OfService,
) -> ShownList {
  found = tx.one<AsText<List<Threshold>>>(
    "select thresholds from {engineer.threshold_lists()} where service = {asked.service}"
  )
  ShownList { service: asked.service, thresholds: found?.value else [] }
}
