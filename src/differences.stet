// How a canary's figures differ from its baseline's.
import json { Json }
import ./names { LooseName }
import ./window { Figure, Figures }

// `change` is the canary's figure minus the baseline's, and `percent` is that as a share of the
// baseline's size. Each is none if it can't be worked out.
pub data Difference {
  figure: LooseName,
  baseline: Figure?,
  canary: Figure?,
  change: F64?,
  percent: F64?,
}

pub Difference is Json { writes_null = true }

// Returns a difference for each figure that either window has, in order of name.
pub fn between(baseline: Figures, canary: Figures) -> List<Difference> {
  claim every name: LooseName {
    result.any(each => each.figure == name) == (baseline.has(name) or canary.has(name))
  }

  // No figure is listed twice, since each name sorts after all of those above it.
  claim every later in 0..result.size {
    every earlier in 0..later { result[earlier].figure < result[later].figure }
  }

  claim every each in result {
    identical(each.baseline, baseline.get(each.figure))
      and identical(each.canary, canary.get(each.figure))
  }

  claim every each in result {
    if each.baseline is some(before) and each.canary is some(after) {
      identical(each.change, some(after - before))
        and identical(each.percent, percent_change(before, after))
    } else {
      each.change is none and each.percent is none
    }
  }

  claim every each in result { points_the_right_way(each) }

  names_in_either(baseline, canary)
    .map(name => difference(name, baseline.get(name), canary.get(name)))
}

// A rise is never shown as a fall or as no change, which could hide a regression. Nor is a fall.
spec fn points_the_right_way(shown: Difference) -> Bool {
  before = shown.baseline else return true
  after = shown.canary else return true
  change = shown.change else return false
  if (change > 0.0) != (after > before) or (change < 0.0) != (after < before) { return false }
  percent = shown.percent else return true
  (if after >= before { percent >= 0.0 }) and (if after <= before { percent <= 0.0 })
}

// The rule in NOTES.md, which only the claims use.
spec fn percent_change(before: F64, after: F64) -> F64? {
  percent = (after - before) * 100.0 / before.abs()
  if before == 0.0 or not percent.is_finite() { none } else { percent }
}

fn names_in_either(baseline: Figures, canary: Figures) -> List<LooseName> {
  claim every name: LooseName { result.has(name) == (baseline.has(name) or canary.has(name)) }
  claim every later in 0..result.size {
    every earlier in 0..later { result[earlier] < result[later] }
  }

  names = baseline.keys() + canary.keys().filter(name => not baseline.has(name))
  prove canary.keys().filter(name => not baseline.has(name)).all_distinct(name => name)
  prove names.all_distinct(name => name)
  in_order = names.sorted()
  prove in_order.all_distinct(name => name)
  in_order
}

fn difference(figure: LooseName, baseline: Figure?, canary: Figure?) -> Difference {
  claim points_the_right_way(result)
  claim if baseline is some(before) and canary is some(after) {
    identical(result.percent, percent_change(before, after))
  }

  if baseline is some(before) and canary is some(after) {
    change = after - before
    return Difference { figure, baseline, canary, change, percent: percent_of(change, before) }
  }

  Difference { figure, baseline, canary, change: none, percent: none }
}

// It has the sign of `change`. There's none if `whole` is zero, or so near it that this overflows.
fn percent_of(change: F64, whole: F64) -> F64? {
  percent = change * 100.0 / whole.abs()
  if percent.is_finite() { percent } else { none }
}
