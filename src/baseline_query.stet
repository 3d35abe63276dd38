// The database's search for canaries' baselines, which comparisons and verdicts share.
import sql
import ./access { Windows }
import ./window { Window }

// Finds the canaries' nearest baselines among `windows`. `pairing.compare` applies the rule again,
// so a slip here could miss a baseline but couldn't pair a canary with one that doesn't suit it.
// The hashes are compared so that the index baselines_by_end is used.
//
// That index can't skip a canary's own release, which may have years of baselines. So each canary
// only looks back as far as the previous one that's like it. If it finds nothing there, the two
// have the same baseline.
//
// The series has one row, but Postgres expects a thousand, and so picks the plan that can stop at
// the first. Otherwise, if its statistics say that there are hardly any baselines, it may read all
// of the team's windows for each canary.
pub fn baselines_of(canaries: sql.Rows<Window>, windows: sql.Rows<Windows>) -> sql.Rows<Window> {
  """
    select nearest.*
    from (
      select *, lag(starts_at, 1, '-infinity') over alike as previous_start
      from {canaries}
      window alike as (partition by service, metric, release, length_seconds, mix order by starts_at)) canary
    cross join lateral (
      select metric_window.* from {windows} cross join generate_series(1, (select 1))
      where metric_window.kind = 'baseline'
        and metric_window.service = canary.service
        and metric_window.metric = canary.metric
        and metric_window.release <> canary.release
        and metric_window.length_seconds = canary.length_seconds
        and md5(metric_window.mix) = md5(canary.mix) and metric_window.mix = canary.mix
        and metric_window.ends_at > canary.previous_start and metric_window.ends_at <= canary.starts_at
      order by metric_window.ends_at desc, metric_window.release desc
      limit 1) nearest
    """
}
