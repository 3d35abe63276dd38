// Reads a service's thresholds, a release's canaries and their baselines, and tallies them.
import json { AsText }
import sql { Row }
import uuid { Uuid }
import server/db
import ./access { Asker }
import ./baseline_query { baselines_of }
import ./judging { Tally }
import ./pairing
import ./question { Question }
import ./threshold { Threshold }
import ./traffic { Mix }
import ./window { Figures, Kind, Window }

// Returns a tally for each threshold, in order. Only a batch of windows is in memory at a time.
pub fn tally_canaries(asker: Asker, question: Question) -> List<Tally> {
  var tallies = List<Tally>(), latest_baseline = List<Window>()
  db.each_batch<ThresholdsOrWindow>(thresholds_then_windows(asker, question), batch => {
    for row in take batch {
      if row.thresholds is some(list) {
        tallies = list.value.map(each => Tally(each))
        continue
      }

      found = row.into_window() else panic("a row that has no thresholds has a window")
      match found.kind {
        :baseline => latest_baseline = [found]
        :canary => {
          comparison = pairing.compare(found, latest_baseline)
          for edit tally in tallies { tally.add(comparison) }
        }
      }
    }
  })

  tallies
}

// The thresholds and the windows have to come from one moment, and `db.each_batch` only gives that
// to one statement. A union needs the same columns on both sides, so this uses a full join that
// matches nothing. That keeps each row of either side, with nulls for the other side's columns.
//
// The thresholds' row has no metric, so it's first. Then windows that are alike come together, with
// a canary placed by its start and a baseline by its end. So if a canary has a baseline, that's the
// latest one to have come before it.
fn thresholds_then_windows(asker: Asker, question: Question) -> sql.Statement<ThresholdsOrWindow> {
  list = asker.threshold_lists().where("service = {question.service}")

  // Only those of a metric that has a threshold can count.
  canaries: sql.Rows<Window> = """
    select * from {asker.windows()}
    where kind = 'canary' and service = {question.service} and release = {question.release}
      and starts_at >= {question.since else Moment.epoch()}
      and metric = any(array(
        select json_array_elements(threshold_list.thresholds::json) ->> 'metric' from {list}))
    """
  """
    select threshold_list.thresholds, found.*
    from {list} full join (
      select * from {canaries}
      union all select * from {baselines_of(canaries, asker.windows())}) found on false
    order by metric nulls first, length_seconds, mix,
      case kind when 'canary' then starts_at else ends_at end, kind
    """
}

// A Row can't hold a `Window?`, so this has each of its fields as an optional. If Window gains a
// field, `into_window` won't compile until this has it too.
data ThresholdsOrWindow is Row {
  thresholds: AsText<List<Threshold>>?,
  id: Uuid?,
  service: Text?,
  release: Text?,
  metric: Text?,
  kind: Kind?,
  starts_at: Moment?,
  ends_at: Moment?,
  length_seconds: Int?,
  mix: AsText<Mix>?,
  figures: AsText<Figures>?,
}

fn ThresholdsOrWindow.into_window(take self) -> Window? {
  Window {
    id: try @id,
    service: try take @service,
    release: try take @release,
    metric: try take @metric,
    kind: try @kind,
    starts_at: try @starts_at,
    ends_at: try @ends_at,
    length_seconds: try @length_seconds,
    mix: try take @mix,
    figures: try take @figures,
  }
}
