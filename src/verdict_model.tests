// Checks verdicts against README.md's words, applied to the comparisons that an engineer can read.
// The rules here call nothing of the server's, and share none of its types.
import json { Json }
import random { Rng }
import server/scenarios
import ./helpers/archives { Archive, ask, set_list, start_archive }
import ./helpers/choices { pick }
import ./helpers/pages { all_pages, items_in }
import ./helpers/plain_list { Kept, report_on }
import ./helpers/random_windows { fill }
import ./main { with_server }

with scenarios

// ## The plain rules

data Rule is Json {
  metric: Text,
  figure: Text,
  worse: Text,
  allowed_change: F64?,
  allowed_percent: F64?,
  tolerated: Int,
  min_windows: Int,
}

data Shown is Json { figure: Text, change: F64?, percent: F64? }
data Pair is Json { canary: Kept, baseline: Kept?, differences: List<Shown> }

data Result is Json {
  status: Text,
  within: Int,
  breached: Int,
  unpaired: Int,
  missing: Int,
  worst: Text?,
}

// Returns the change and the percentage of a paired canary that has the figure, with the worse way
// as positive.
fn Rule.movement(self, pair: Pair) -> (F64, F64?) {
  shown = pair.differences.first_where(each => each.figure == @figure) else panic("both have it")
  sign = if @worse == "higher" { 1.0 } else { -1.0 }
  (sign * (shown.change else panic("both have it")), shown.percent.map(each => sign * each))
}

fn is_over(amount: F64, allowance: F64) -> Bool { amount > allowance + allowance * 0.000_000_001 }

fn Rule.counts_as(self, pair: Pair) -> Text {
  baseline = pair.baseline else return "unpaired"
  if not baseline.figures.has(@figure) or not pair.canary.figures.has(@figure) { return "missing" }
  (change, percent) = @movement(pair)
  var exceeded = List<Bool>()
  if @allowed_change is some(most) { exceeded.push(is_over(change, most)) }
  if @allowed_percent is some(most) {
    exceeded.push(if percent is some(share) { is_over(share, most) } else { change > 0.0 })
  }

  if exceeded.has(false) { "within" } else { "breached" }
}

fn Rule.result(self, pairs: [Pair]) -> Result {
  own = pairs.filter(pair => pair.canary.metric == @metric)
  [within, breached, unpaired, missing] = ["within", "breached", "unpaired", "missing"].map(
    word => own.count(pair => @counts_as(pair) == word)
  ) else panic("there are four")
  status = if breached > @tolerated {
    "fail"
  } else if breached + unpaired + missing <= @tolerated and within >= @min_windows {
    "pass"
  } else {
    "inconclusive"
  }

  worst_first = own
    .filter(pair => @counts_as(pair) == "breached")
    .sorted_by(pair => (-@movement(pair).0, pair.canary.starts_at))
  Result { status, within, breached, unpaired, missing, worst: worst_first.first()?.canary.id }
}

fn overall(results: [Result]) -> Text {
  if results.any(each => each.status == "fail") { return "fail" }
  if results.size > 0 and results.all(each => each.status == "pass") { return "pass" }
  "inconclusive"
}

// ## Random thresholds

// Some of the allowances are exactly what a comparison reports, and some are just short of it, by
// half a billionth or by two.
fn random_rules(edit rng: Rng, pairs: [Pair]) -> List<Rule> {
  shown = pairs.flat_map(pair => copy pair.differences)
  changes = shown.filter_map(each => (try each.change).abs()) + [0.0, 0.3]
  percents = shown.filter_map(each => (try each.percent).abs()) + [0.0, 50.0, 1e100]
  var rules = List<Rule>()
  for metric in ["latency", "latency_p%"] {
    for figure in ["P99", "errors", "mean"] {
      for worse in ["higher", "lower"] {
        share = pick(edit rng, [1.0, 1.0, 0.999_999_999_5, 0.999_999_998])
        (change, percent) = (share * pick(edit rng, changes), share * pick(edit rng, percents))
        given = rng.below(3)
        rules.push(Rule {
          metric,
          figure,
          worse,
          allowed_change: if given == 0 { none } else { min(change, 1e100) },
          allowed_percent: if given == 1 { none } else { min(percent, 1e100) },
          tolerated: pick(edit rng, [0, 1, 3, 10, 1_000]),
          min_windows: pick(edit rng, [1, 1, 2, 5]),
        })
      }
    }
  }

  rng.sample(rules, pick(edit rng, [1, 2, 12]))
}

fn set_rules(archive: Archive, service: Str, rules: [Rule]) {
  expect set_list(archive, [rules.map(json.encode).join(",")], service).status() == 204
}

// ## The tests

// Asks about the release of one of `kept`, and returns the results that it expected and got.
fn check_verdict(ours: Archive, theirs: Archive, kept: [Kept], edit rng: Rng) -> List<Result> {
  (service, release) = (pick(edit rng, kept).service, pick(edit rng, kept).release)
  var filter: Text = "service = \"{service}\" and release = \"{release}\""
  var query: Text = "service={service}&release={release.percent_encode()}"
  if rng.chance(0.5) {
    since = pick(edit rng, kept).starts_at + pick(edit rng, [0us, 1us])
    filter.add(" and starts_at >= {since}")
    query.add("&since={since}")
  }

  pairs = all_pages(ours, "/comparisons", filter).flat_map(page => items_in<Pair>(page))
  for pair in pairs {
    expect pair.baseline == report_on(pair.canary, kept).baseline
  }

  rules = random_rules(edit rng, pairs)
  set_rules(ours, service, rules)
  set_rules(theirs, service, random_rules(edit rng, pairs))
  reply = ask(ours, query)
  results = rules.map(rule => rule.result(pairs))
  expect json.decode<List<Rule>>(reply.json_at("thresholds")) == rules
  expect json.decode<List<Result>>(reply.json_at("thresholds")) == results
  expect reply.text_at("verdict") == overall(results)
  results
}

fn check_verdicts(seed: u32, windows: Size, minutes: Int, verdicts: Size) -> List<Result> {
  (ours, theirs) = (start_archive("ann"), start_archive("bo"))
  var rng = random.new(seed), results = List<Result>()
  _ = fill(theirs, edit rng, windows, minutes)
  kept = fill(ours, edit rng, windows, minutes)
  for _ in 0..verdicts { results.append(check_verdict(ours, theirs, kept, edit rng)) }
  results
}

test "a verdict agrees with the team's own comparisons and thresholds" (seed: u32) {
  set_time_limit(5m)
  with_server(() => {
    _ = check_verdicts(seed, windows: 40, minutes: 15, verdicts: 6)
  })
}

test "a crowded archive's verdicts agree with its comparisons" {
  set_time_limit(5m)
  with_server(() => {
    results = check_verdicts(1, windows: 1_600, minutes: 700, verdicts: 20)

    // They have to be varied enough for that to show something.
    expect Set.of(results.map(each => copy each.status)).size == 3
    expect results.any(
      each => min(min(each.within, each.breached), min(each.unpaired, each.missing)) > 1
    )
  })
}
