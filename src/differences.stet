// How a canary's figures differ from its baseline's.
import json { Json }
import ./names { Name }
import ./window { Figure, Figures }

// `change` is the canary's figure minus the baseline's, and `percent` is that as a share of the
// baseline's size. Each is none if it can't be worked out.
pub data Difference {
  figure: Name,
  baseline: Figure?,
  canary: Figure?,
  change: F64?,
  percent: F64?,
}

pub Difference is Json { writes_null = true }

// Returns a difference for each figure that either window has, in order of name.
pub fn between(baseline: Figures, canary: Figures) -> List<Difference> {
  claim every name: Name {
    result.any(each => each.figure == name) == (baseline.has(name) or canary.has(name))
  }

  claim every each in result {
    identical(each.baseline, baseline.get(each.figure))
      and identical(each.canary, canary.get(each.figure))
  }

  claim every each in result {
    if each.baseline is some(before) and each.canary is some(after) {
      identical(each.change, some(after - before))
    } else {
      each.change is none and each.percent is none
    }
  }

  names = baseline.keys() + canary.keys().filter(name => not baseline.has(name))
  names.sorted().map(name => difference(name, baseline.get(name), canary.get(name)))
}

fn difference(figure: Name, baseline: Figure?, canary: Figure?) -> Difference {
  if baseline is some(before) and canary is some(after) {
    change = after - before
    return Difference { figure, baseline, canary, change, percent: percent_of(change, before) }
  }

  Difference { figure, baseline, canary, change: none, percent: none }
}

// It has the sign of `change`. There's none if `whole` is zero, or so near it that this overflows.
fn percent_of(change: F64, whole: F64) -> F64? {
  percent = change * 100.0 / whole.abs()
  if percent.is_finite() { percent } else { none }
}
