// Counts how a release's canaries fare against each threshold, and turns the counts into a verdict.
import json { Json }
import uuid { Uuid }
import ./pairing { Comparison }
import ./threshold { Direction, Threshold }

// ## One canary

// A breach holds how far the figure moved the worse way.
type Outcome = unpaired | missing | breached(F64) | within

fn outcome(threshold: Threshold, comparison: Comparison) -> Outcome {
  if comparison.status == :unpaired { return :unpaired }
  shown =
    comparison.differences.first_where(each => each.figure == threshold.figure) else return :missing
  change = toward(threshold.worse, shown.change else return :missing)
  percent = shown.percent.map(each => toward(threshold.worse, each))
  if is_allowed(threshold, change, percent) { :within } else { :breached(change) }
}

fn toward(direction: Direction, amount: F64) -> F64 {
  match direction {
    :higher => amount
    :lower => -amount
  }
}

// Both amounts are positive for a move the worse way.
fn is_allowed(threshold: Threshold, change: F64, percent: F64?) -> Bool {
  change <= 0.0
    or (threshold.allowed_change is some(most) and change <= most)
    or (threshold.allowed_percent is some(most) and percent is some(share) and share <= most)
}

// ## One threshold

pub data Counts is Json {
  within: Size = 0,
  breached: Size = 0,
  unpaired: Size = 0,
  missing: Size = 0,
}

pub data Breach { canary: Uuid, starts_at: Moment, change: F64 }

fn Breach.is_worse_than(self, other: Breach) -> Bool {
  @change > other.change or (@change == other.change and @starts_at < other.starts_at)
}

// How a threshold has fared so far.
pub type Tally {
  pub readonly threshold: Threshold,
  pub readonly counts: Counts = Counts {},
  pub readonly worst: Breach? = none,
}

pub fn Tally.new(threshold: Threshold) -> Tally { Tally { threshold } }

// Counts the canary if it's of the threshold's metric. Canaries may come in any order.
pub fn Tally.add(edit self, comparison: Comparison) {
  canary = comparison.canary
  if canary.metric != @threshold.metric { return }
  match outcome(@threshold, comparison) {
    :unpaired => @counts.unpaired += 1
    :missing => @counts.missing += 1
    :within => @counts.within += 1
    :breached(change) => {
      @counts.breached += 1
      breach = Breach { canary: canary.id, starts_at: canary.starts_at, change }
      if @worst is some(worst) and not breach.is_worse_than(worst) { return }
      @worst = breach
    }
  }
}

pub type Status = passed | failed | inconclusive

pub Status is Json {
  passed as "pass"
  failed as "fail"
}

pub fn status(threshold: Threshold, counts: Counts) -> Status {
  if counts.breached > threshold.tolerated { return :failed }
  doubtful = counts.breached + counts.unpaired + counts.missing
  if doubtful <= threshold.tolerated and counts.within >= threshold.min_windows {
    :passed
  } else {
    :inconclusive
  }
}

// ## The release

pub fn verdict(statuses: [Status]) -> Status {
  if statuses.has(:failed) { return :failed }
  if statuses.is_empty() or statuses.has(:inconclusive) { :inconclusive } else { :passed }
}
