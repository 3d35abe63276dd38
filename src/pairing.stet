// Chooses the baseline that a canary is compared with.
import json { Json }
import ./differences { Difference }
import ./window { Window }

pub type Status = paired | unpaired

// Only `compare` makes one.
pub type Comparison {
  pub readonly status: Status,
  pub readonly canary: Window,
  pub readonly baseline: Window?,
  pub readonly differences: List<Difference>,
}

pub Comparison is Json { writes_null = true }

// Compares the canary with the nearest of `candidates` that suits it. They may be in any order, and
// may include windows that don't suit it.
pub fn compare(canary: Window, candidates: [Window]) -> Comparison {
  claim identical(result.canary, canary)
  claim (result.status == :paired) == (result.baseline is not none)
  claim (result.baseline is none)
    == every each in candidates { not could_be_baseline(each, canary) }
  claim if result.baseline is some(chosen) {
    could_be_baseline(chosen, canary) and any each in candidates { identical(each, chosen) }
  }

  // No other window like it lies between the two, and a tie goes to the last release name.
  claim if result.baseline is some(chosen) {
    every each in candidates {
      if could_be_baseline(each, canary) {
        each.ends_at < chosen.ends_at
          or (each.ends_at == chosen.ends_at and each.release <= chosen.release)
      }
    }
  }

  claim if result.baseline is some(chosen) {
    identical(result.differences, differences.between(chosen.figures.value, canary.figures.value))
  } else {
    result.differences.is_empty()
  }

  // A regression mustn't be hidden by comparing the new version with itself, or with a time that
  // its own trial could have disturbed.
  claim if result.baseline is some(chosen) {
    chosen.release != canary.release
      and every at: Moment { not (covers(chosen, at) and at >= canary.starts_at) }
  }

  nearest = nearest_baseline(canary, candidates)
    else return Comparison { status: :unpaired, canary, baseline: none, differences: [] }
  baseline = candidates[nearest]
  found = differences.between(baseline.figures.value, canary.figures.value)
  Comparison { status: :paired, canary, baseline, differences: found }
}

// The spec's rule, which only the claims use.
spec fn could_be_baseline(other: Window, canary: Window) -> Bool {
  other.kind == :baseline
    and other.service == canary.service
    and other.metric == canary.metric
    and other.release != canary.release
    and other.mix.value == canary.mix.value
    and other.length_seconds == canary.length_seconds
    and other.ends_at <= canary.starts_at
}

spec fn covers(span: Window, at: Moment) -> Bool { span.starts_at <= at < span.ends_at }

// Returns its position in `candidates`.
fn nearest_baseline(canary: Window, candidates: [Window]) -> Size? {
  var nearest: Size? = none
  for position, candidate in candidates {
    if not suits(candidate, canary) { continue }
    if nearest is some(best) and not is_nearer(candidate, candidates[best]) { continue }
    nearest = position
  }

  nearest
}

fn suits(candidate: Window, canary: Window) -> Bool {
  if candidate.kind != :baseline or candidate.release == canary.release { return false }
  if candidate.service != canary.service or candidate.metric != canary.metric { return false }
  if candidate.ends_at > canary.starts_at { return false }
  candidate.length_seconds == canary.length_seconds and candidate.mix.value == canary.mix.value
}

fn is_nearer(one: Window, other: Window) -> Bool {
  if one.ends_at == other.ends_at {
    one.release > other.release
  } else {
    one.ends_at > other.ends_at
  }
}
