// Pipelines store a release's windows, a batch at a time, and owners delete any that are wrong.
import error
import json { AsText, Json }
import sql
import uuid { Uuid }
import server/db { Tx }
import server/http { Created }
import server/row_ids { Id }
import server/verbs { Verbs }
import ./access { Owner, Pipeline, Windows }
import ./names { NewName, is_tidy }
import ./quota
import ./traffic { Mix }
import ./window { Figures, Kind, LengthSeconds, Start, Window }

pub fn add_routes(edit router: http.Router<Text>) {
  router.with(http.Options { caller_kinds: ["key"], max_body: 2_000_000 }, group => {
    group.change("POST /teams/:team/windows", store)
  })

  router.change("DELETE /teams/:team/windows/:id", delete_window)
}

type NewMix = Mix
  where it.classes().all(is_tidy),
    "must have no control characters in a name, and no space at either end"

type NewFigures = Figures
  where it.keys().all(is_tidy),
    "must have no control characters in a name, and no space at either end"

data NewWindow is Json {
  metric: NewName,
  kind: Kind,
  starts_at: Start,
  length_seconds: LengthSeconds,
  mix: NewMix,
  figures: NewFigures,
}

type NewWindows = List<NewWindow> where 1 <= it.size <= 1_000, "must have 1 to 1,000 windows"

data Batch is Json { service: NewName, release: NewName, windows: NewWindows }

// The ids are in the order of the batch's windows.
data Stored is Json { ids: List<Id<Windows>> }

fn store(pipeline: Pipeline, edit tx: Tx, batch: Batch) -> Created<Stored> {
  // The database is handed the batch's windows, each once and as it was sent.
  claim before Tx.insert_all<Windows, sql.OneOwner, Window>(_, _, windows, _) {
    windows.size == batch.windows.size
      and every at, new in batch.windows { is_as_sent(windows[at], batch, new) }
  }

  // A pipeline is only told that they're stored if the database took them and the quota had room.
  claim Tx.insert_all.calls.size <= 1
  claim if succeeds {
    Tx.savepoint never failed
      and any Tx.insert_all<Windows, sql.OneOwner, Window>(_, _, windows, _) returned _ {
        result.value.ids == windows.map(each => Id<Windows>(each.id))
      }
  }

  claim if succeeds {
    any quota.spend(_, _, count) returned _ { count == batch.windows.size }
  }

  // A serial id would tell a team how many windows the others have stored.
  windows = batch.windows.map(new => batch.window(new, uuid.v4(Random.bytes(16))))

  _ = tx.savepoint(nested => nested.insert_all(pipeline.windows(), windows)) catch e {
    if e.cause is not :duplicate("windows_never_overlap") { fail e }
    position = first_overlap(pipeline, edit tx, batch, windows)
    fail error.conflict(
      "windows[{position}] overlaps another window of its release and metric.",
      code: "overlap",
    )
  }

  quota.spend(edit tx, pipeline.team_row(), windows.size)
  Created(Stored { ids: windows.map(each => Id<Windows>(each.id)) })
}

// Without this, a wrong window would keep the right one out for good.
fn delete_window(owner: Owner, edit tx: Tx, id: Uuid) {
  tx.must_change("delete from {owner.windows()} where id = {id}")
  quota.refund_one(edit tx, owner.team_row())
}

fn Batch.window(self, new: NewWindow, id: Uuid) -> Window {
  claim result.id == id and is_as_sent(result, self, new)

  Window {
    id,
    service: @service,
    release: @release,
    metric: new.metric,
    kind: new.kind,
    starts_at: new.starts_at,
    ends_at: new.starts_at + Duration.from_seconds(new.length_seconds),
    length_seconds: new.length_seconds,
    mix: AsText(new.mix),
    figures: AsText(new.figures),
  }
}

spec fn is_as_sent(stored: Window, batch: Batch, sent: NewWindow) -> Bool {
  stored.service == batch.service
    and stored.release == batch.release
    and stored.metric == sent.metric
    and stored.kind == sent.kind
    and stored.starts_at == sent.starts_at
    and stored.length_seconds == sent.length_seconds
    and stored.ends_at.micros() - stored.starts_at.micros() == sent.length_seconds * 1_000_000
    and identical(stored.mix.value, sent.mix)
    and identical(stored.figures.value, sent.figures)
}

// Returns the position of the first window that overlaps a stored one, or an earlier one in its
// batch. The team is locked, so whatever the constraint found is still there.
fn first_overlap(pipeline: Pipeline, edit tx: Tx, batch: Batch, windows: [Window]) -> Int {
  metrics = windows.map(each => copy each.metric)
  (starts, ends) = (windows.map(each => each.starts_at), windows.map(each => each.ends_at))
  tx.one<Int>("""
    with batch as (
      select metric, tstzrange(starts_at, ends_at) as span, number
      from unnest({metrics}::text[], {starts}::timestamptz[], {ends}::timestamptz[])
        with ordinality as given (metric, starts_at, ends_at, number))
    select sent.number - 1 from batch sent
    where exists (
        select 1 from batch earlier
        where earlier.number < sent.number and earlier.metric = sent.metric and earlier.span && sent.span)
      or exists (
        select 1 from {pipeline.windows()}
        where metric_window.service = {batch.service} and metric_window.release = {batch.release}
          and metric_window.metric = sent.metric
          and tstzrange(metric_window.starts_at, metric_window.ends_at) && sent.span)
    order by sent.number limit 1
    """)
    else panic("the constraint found an overlap")
}
