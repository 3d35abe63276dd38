// Pipelines store a release's windows, a batch at a time, and owners delete any that are wrong.
import error
import json { AsText, Json }
import sql
import uuid { Uuid }
import server/db { Tx }
import server/http { Created }
import server/row_ids { Id }
import server/verbs { Verbs }
import ./access { Owner, Pipeline, Windows }
import ./body_limits
import ./quota
import ./strict_names { StrictFigures, StrictMix, StrictName }
import ./traffic { Mix }
import ./window { Figures, Kind, LengthSeconds, Start, Window }

pub fn add_routes(edit router: http.Router<Text>) {
  router.with(http.Options { caller_kinds: ["key"], max_body: body_limits.largest }, group => {
    group.change("POST /teams/:team/windows", store)
  })

  router.change("DELETE /teams/:team/windows/:id", delete_window)
}

data NewWindow is Json {
  metric: StrictName,
  kind: Kind,
  starts_at: Start,
  length_seconds: LengthSeconds,
  mix: StrictMix,
  figures: StrictFigures,
}

type NewWindows = List<NewWindow> where 1 <= it.size <= 1_000, "must have 1 to 1,000 windows"

data Batch is Json { service: StrictName, release: StrictName, windows: NewWindows }

// The ids are in the order of the batch's windows.
data Stored is Json { ids: List<Id<Windows>> }

fn store(pipeline: Pipeline, edit tx: Tx, batch: Batch) -> Created<Stored> {
  // The database is first handed the batch's windows, each once and as it was sent.
  claim before Tx.insert_all<Windows, sql.OneOwner, Window>(_, _, windows, _) {
    if Tx.savepoint never failed {
      windows.size == batch.windows.size
        and every at, new in batch.windows { is_as_sent(windows[at], batch, new) }
    }
  }

  // A pipeline is only told that they're stored if the database took them and the quota had room.
  claim if succeeds { Tx.insert_all.calls.size == 1 }
  claim if succeeds {
    Tx.savepoint never failed
      and any Tx.insert_all<Windows, sql.OneOwner, Window>(_, _, windows, _) returned _ {
        result.value.ids == windows.map(each => Id<Windows>(each.id))
      }
  }

  claim if succeeds {
    any quota.spend(_, _, count) returned _ { count == batch.windows.size }
  }

  // A serial id would tell a team how many windows the others have stored.
  windows = batch.windows.map(new => batch.window(new, uuid.v4(Random.bytes(16))))

  if not try_insert(pipeline, edit tx, windows) {
    position = first_overlap(pipeline, edit tx, windows)
    fail error.conflict(
      "windows[{position}] overlaps another window of its release and metric.",
      code: "overlap",
    )
  }

  quota.spend(edit tx, pipeline.team_row(), windows.size)
  Created(Stored { ids: windows.map(each => Id<Windows>(each.id)) })
}

// Without this, a wrong window would keep the right one out for good.
fn delete_window(owner: Owner, edit tx: Tx, id: Uuid) {
  tx.must_change("delete from {owner.windows()} where id = {id}")
  quota.refund_one(edit tx, owner.team_row())
}

fn Batch.window(self, new: NewWindow, id: Uuid) -> Window {
  claim result.id == id and is_as_sent(result, self, new)

  Window {
    id,
    service: @service,
    release: @release,
    metric: new.metric,
    kind: new.kind,
    starts_at: new.starts_at,
    ends_at: new.starts_at + Duration.from_seconds(new.length_seconds),
    length_seconds: new.length_seconds,
    mix: AsText(new.mix),
    figures: AsText(new.figures),
  }
}

spec fn is_as_sent(stored: Window, batch: Batch, sent: NewWindow) -> Bool {
  stored.service == batch.service
    and stored.release == batch.release
    and stored.metric == sent.metric
    and stored.kind == sent.kind
    and stored.starts_at == sent.starts_at
    and stored.length_seconds == sent.length_seconds
    and stored.ends_at.micros() - stored.starts_at.micros() == sent.length_seconds * 1_000_000
    and identical(stored.mix.value, sent.mix)
    and identical(stored.figures.value, sent.figures)
}

// Inserts all of the windows, or none if one of them overlaps another.
fn try_insert(pipeline: Pipeline, edit tx: Tx, windows: [Window]) -> Bool {
  _ = tx.savepoint(nested => nested.insert_all(pipeline.windows(), windows)) catch e {
    if e.cause is not :duplicate("windows_never_overlap") { fail e }
    return false
  }

  true
}

// Returns the position of the first window that overlaps a stored one, or an earlier one in its
// batch. The team is locked, so whatever the constraint found is still there.
//
// It finds it by inserting those before it, half of the rest at a time, so the transaction has to
// fail afterward. A query could be planned from old statistics, and read the whole release for each
// window, but the constraint always uses its own index.
fn first_overlap(pipeline: Pipeline, edit tx: Tx, windows: [Window]) -> Int {
  var first: Size = 0, end = windows.size
  while end - first > 1 {
    middle = (first + end) / 2
    if try_insert(pipeline, edit tx, windows[first..middle]) {
      first = middle
    } else {
      end = middle
    }
  }

  first
}
