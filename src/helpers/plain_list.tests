// A slow model of the archive: a plain list of windows that follows the spec's words. Its rules
// call nothing of the server's, and share none of its types.
import json { Json }

// A window, with all that a reply shows of it.
pub data Kept is Json {
  id: Text,
  service: Text,
  release: Text,
  metric: Text,
  kind: Text,
  starts_at: Moment,
  ends_at: Moment,
  length_seconds: Int,
  mix: Map<Text, F64>,
  figures: Map<Text, F64>,
}

fn Kept.is_same_series(self, other: Kept) -> Bool {
  @service == other.service and @metric == other.metric
}

pub fn Kept.clashes_with_any(self, others: [Kept]) -> Bool {
  others.any(other => {
    @is_same_series(other)
      and @release == other.release
      and @starts_at < other.ends_at
      and other.starts_at < @ends_at
  })
}

// Returns the position of the first window that overlaps a kept one, or one before it in its batch.
pub fn first_clash(batch: [Kept], kept: [Kept]) -> Int? {
  for at, new in batch {
    if new.clashes_with_any(kept) or new.clashes_with_any(batch[..at]) { return at }
  }

  none
}

fn baseline_for(canary: Kept, kept: [Kept]) -> Kept? {
  alike = kept.filter(other => {
    other.kind == "baseline"
      and other.is_same_series(canary)
      and other.release != canary.release
      and other.mix == canary.mix
      and other.length_seconds == canary.length_seconds
      and other.ends_at <= canary.starts_at
  })

  alike.sorted_by(other => (other.ends_at, other.release[..])).pop()
}

// The names that the model's figures may have, in order.
pub const figure_names: [Str] = ["P99", "errors", "mean"]

data Change is Json { figure: Text, change: F64? }

pub data Report is Json { status: Text, canary: Kept, baseline: Kept?, differences: List<Change> }

pub fn report_on(canary: Kept, kept: [Kept]) -> Report {
  baseline = baseline_for(canary, kept)
    else return Report { status: "unpaired", canary, baseline: none, differences: [] }
  var differences = List<Change>()
  for figure in figure_names {
    match (baseline.figures.get(figure), canary.figures.get(figure)) {
      (some(before), some(after)) => differences.push(Change { figure, change: after - before })
      (none, none) => {}
      else => differences.push(Change { figure, change: none })
    }
  }

  Report { status: "paired", canary, baseline, differences }
}
