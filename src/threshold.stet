// How much worse than its baseline a team lets one figure of a canary get.
import json { Json }
import ./strict_names { StrictName }

pub type Direction = higher | lower
pub Direction is Json

pub type Allowance = F64 where 0.0 <= it <= 1e100, "must be from 0 to 1e100"
pub type Tolerated = Int where 0 <= it <= 1_000_000
pub type MinWindows = Int where 1 <= it <= 1_000_000

pub data Threshold {
  metric: StrictName,
  figure: StrictName,
  worse: Direction,
  allowed_change: Allowance? = none,
  allowed_percent: Allowance? = none,
  tolerated: Tolerated = 0,
  min_windows: MinWindows = 1,
}
  where allowed_change is not none or allowed_percent is not none,
    "must have allowed_change, allowed_percent or both"

pub Threshold is Json { writes_null = true }

type UpTo100 = List<Threshold> where it.size <= 100, "must have at most 100 thresholds"

pub type Thresholds = UpTo100
  where are_distinct(it), "must not have two with the same metric, figure and worse"

fn are_distinct(thresholds: [Threshold]) -> Bool {
  subjects = thresholds.map(each => (copy each.metric, copy each.figure, each.worse))
  Set.of(subjects).size == subjects.size
}
