// Counts how a release's canaries fare against each threshold, and turns the counts into a verdict.
import json { Json }
import uuid { Uuid }
import ./pairing { Comparison }
import ./threshold { Allowance, Direction, Threshold }
import ./window { Window }

// ## One canary

// A breach holds how far the figure moved the worse way.
type Outcome = unpaired | missing | breached(F64) | within

fn outcome(threshold: Threshold, comparison: Comparison) -> Outcome {
  claim is_outcome(result, threshold, comparison)

  if comparison.status == :unpaired { return :unpaired }
  shown =
    comparison.differences.first_where(each => each.figure == threshold.figure) else return :missing
  change = toward(threshold.worse, shown.change else return :missing)
  percent = shown.percent.map(each => toward(threshold.worse, each))
  if exceeds(threshold, change, percent) { :breached(change) } else { :within }
}

fn toward(direction: Direction, amount: F64) -> F64 {
  match direction {
    :higher => amount
    :lower => -amount
  }
}

// Both amounts are positive for a move the worse way.
fn exceeds(threshold: Threshold, change: F64, percent: F64?) -> Bool {
  if threshold.allowed_change is some(most) and not is_over(change, most) { return false }
  if threshold.allowed_percent is some(most) and percent is some(share) {
    return change > 0.0 and is_over(share, most)
  }

  change > 0.0
}

// Figures are rounded to binary, so a move of exactly the allowance can come out a little over it.
fn is_over(amount: F64, allowance: Allowance) -> Bool { amount - allowance > allowance / 1e9 }

// How README.md says that a canary is counted, with rule 15 of NOTES.md. Only the claims use it.
spec fn is_outcome(found: Outcome, threshold: Threshold, comparison: Comparison) -> Bool {
  if comparison.status == :unpaired { return found is :unpaired }
  shown = comparison.differences.first_where(each => each.figure == threshold.figure)
    else return found is :missing
  change = shown.change else return found is :missing
  is_breach = is_beyond(change, 0.0, threshold.worse)
    and (if threshold.allowed_change is some(most) { is_beyond(change, most, threshold.worse) })
    and (if threshold.allowed_percent is some(most) and shown.percent is some(percent) {
      is_beyond(percent, most, threshold.worse)
    })

  if is_breach { found is :breached(size) and size == change.abs() } else { found is :within }
}

spec fn is_beyond(amount: F64, allowance: F64, worse: Direction) -> Bool {
  excess = if worse == :higher { amount - allowance } else { -amount - allowance }
  excess > allowance / 1e9
}

// A canary is only called good if it was measured against a baseline, and is never blamed for a
// figure that got no worse.
pub proof fn outcome_goes_by_the_figures(
  threshold: Threshold,
  canary: Window,
  candidates: [Window],
) {
  claim if pairing.compare(canary, candidates).baseline is some(baseline) {
    if baseline.figures.value.get(threshold.figure) is some(before)
        and canary.figures.value.get(threshold.figure) is some(after) {
      match outcome(threshold, pairing.compare(canary, candidates)) {
        :breached(_) => if threshold.worse == :higher { after > before } else { after < before }
        :within => true
        :missing | :unpaired => false
      }
    } else {
      outcome(threshold, pairing.compare(canary, candidates)) is :missing
    }
  } else {
    outcome(threshold, pairing.compare(canary, candidates)) is :unpaired
  }
}

// ## One threshold

pub data Counts is Json {
  within: Size = 0,
  breached: Size = 0,
  unpaired: Size = 0,
  missing: Size = 0,
}

pub data Breach { canary: Uuid, starts_at: Moment, change: F64 }

fn Breach.is_worse_than(self, other: Breach) -> Bool {
  @change > other.change or (@change == other.change and @starts_at < other.starts_at)
}

// How a threshold has fared so far.
pub type Tally {
  pub readonly threshold: Threshold,
  pub readonly counts: Counts = Counts {},
  pub readonly worst: Breach? = none,
}

pub fn Tally.new(threshold: Threshold) -> Tally {
  claim identical(result.threshold, threshold) and result.worst is none
  claim result.counts == Counts { within: 0, breached: 0, unpaired: 0, missing: 0 }

  Tally { threshold }
}

// Counts the canary if it's of the threshold's metric. Canaries may come in any order.
pub fn Tally.add(edit self, comparison: Comparison) {
  claim identical(@threshold, old @threshold)
  claim if comparison.canary.metric != @threshold.metric {
    identical(self, old self)
  } else {
    is_counted(outcome(@threshold, comparison), old @counts, @counts)
  }

  // The worst is replaced just by a larger breach, or an equal one that's earlier.
  claim if comparison.canary.metric == @threshold.metric
      and outcome(@threshold, comparison) is :breached(change)
      and (if old @worst is some(before) {
        change > before.change
          or (change == before.change and comparison.canary.starts_at < before.starts_at)
      }) {
    @worst is some(now)
      and now.canary == comparison.canary.id
      and now.starts_at == comparison.canary.starts_at
      and now.change == change
  } else {
    identical(@worst, old @worst)
  }

  canary = comparison.canary
  if canary.metric != @threshold.metric { return }
  match outcome(@threshold, comparison) {
    :unpaired => @counts.unpaired += 1
    :missing => @counts.missing += 1
    :within => @counts.within += 1
    :breached(change) => {
      @counts.breached += 1
      breach = Breach { canary: canary.id, starts_at: canary.starts_at, change }
      if @worst is some(worst) and not breach.is_worse_than(worst) { return }
      @worst = breach
    }
  }
}

spec fn is_counted(found: Outcome, before: Counts, after: Counts) -> Bool {
  after.within - before.within == (if found is :within { 1 } else { 0 })
    and after.breached - before.breached == (if found is :breached(_) { 1 } else { 0 })
    and after.unpaired - before.unpaired == (if found is :unpaired { 1 } else { 0 })
    and after.missing - before.missing == (if found is :missing { 1 } else { 0 })
}

pub type Status = passed | failed | inconclusive

pub Status is Json {
  passed as "pass"
  failed as "fail"
}

pub fn status(threshold: Threshold, counts: Counts) -> Status {
  claim (result == :failed) == (counts.breached > threshold.tolerated)
  claim (result == :passed)
    == (counts.breached + counts.unpaired + counts.missing <= threshold.tolerated
      and counts.within >= threshold.min_windows)

  if counts.breached > threshold.tolerated { return :failed }
  doubtful = counts.breached + counts.unpaired + counts.missing
  if doubtful <= threshold.tolerated and counts.within >= threshold.min_windows {
    :passed
  } else {
    :inconclusive
  }
}

// Nothing passes for want of evidence.
pub proof fn a_pass_survives_the_worst_case(threshold: Threshold, seen: Counts, feared: Counts) {
  require status(threshold, seen) == :passed
  require feared.within == seen.within and feared.unpaired == 0 and feared.missing == 0
  require feared.breached == seen.breached + seen.unpaired + seen.missing

  claim status(threshold, feared) == :passed
  claim seen.within > 0
}

// ## The release

pub fn verdict(statuses: [Status]) -> Status {
  claim (result == :failed) == any each in statuses { each == :failed }
  claim (result == :passed) == (statuses.size > 0 and every each in statuses { each == :passed })

  if statuses.has(:failed) { return :failed }
  if statuses.is_empty() or statuses.has(:inconclusive) { :inconclusive } else { :passed }
}
