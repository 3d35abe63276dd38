// Runs random stores, deletes and renames by two teams on the server, and on a plain list that
// follows the spec's words. The list's rules call nothing of the server's, and share none of its
// types.
import json { Json }
import random { Rng }
import time
import server/scenarios { Reply }
import ./helpers/archives { Archive, get, rename, start_archive }
import ./main { with_settings }

with scenarios

// ## The plain list

// A window, with all that a reply shows of it.
pub data Kept is Json {
  id: Text,
  service: Text,
  release: Text,
  metric: Text,
  kind: Text,
  starts_at: Moment,
  ends_at: Moment,
  length_seconds: Int,
  mix: Map<Text, F64>,
  figures: Map<Text, F64>,
}

fn Kept.is_same_series(self, other: Kept) -> Bool {
  @service == other.service and @metric == other.metric
}

fn Kept.clashes_with_any(self, others: [Kept]) -> Bool {
  others.any(other => {
    @is_same_series(other)
      and @release == other.release
      and @starts_at < other.ends_at
      and other.starts_at < @ends_at
  })
}

// Returns the position of the first window that overlaps a kept one, or one before it in its batch.
fn first_clash(batch: [Kept], kept: [Kept]) -> Int? {
  for at, new in batch {
    if new.clashes_with_any(kept) or new.clashes_with_any(batch[..at]) { return at }
  }

  none
}

fn baseline_for(canary: Kept, kept: [Kept]) -> Kept? {
  alike = kept.filter(other => {
    other.kind == "baseline"
      and other.is_same_series(canary)
      and other.release != canary.release
      and other.mix == canary.mix
      and other.length_seconds == canary.length_seconds
      and other.ends_at <= canary.starts_at
  })

  alike.sorted_by(other => (other.ends_at, other.release[..])).pop()
}

data Change is Json { figure: Text, change: F64? }

pub data Report is Json { status: Text, canary: Kept, baseline: Kept?, differences: List<Change> }

pub fn report_on(canary: Kept, kept: [Kept]) -> Report {
  baseline = baseline_for(canary, kept)
    else return Report { status: "unpaired", canary, baseline: none, differences: [] }
  var differences = List<Change>()
  for figure in figure_names {
    match (baseline.figures.get(figure), canary.figures.get(figure)) {
      (some(before), some(after)) => differences.push(Change { figure, change: after - before })
      (none, none) => {}
      else => differences.push(Change { figure, change: none })
    }
  }

  Report { status: "paired", canary, baseline, differences }
}

// ## Random windows
// There are few values of each field, so that windows often touch, overlap and tie, or miss doing
// so by the least that they can.

const services: [Str] = ["checkout", "Checkout"]
const metrics: [Str] = ["latency", "latency_p%"]

// Their order by bytes is neither a dictionary's nor a version's.
const releases: [Str] = ["v9", "v10", "V9", "é"]

const figure_names: [Str] = ["P99", "errors", "mean"]
const extreme_figures: [F64] = [0.0, 0.1, 5e-324, 1e100, -1e100, 9_007_199_254_740_994.0]
const mixes: [Str] = [`{"a":50,"b":50}`, `{"a":50.01,"b":49.99}`, `{"A":50,"b":50}`, `{"a":100}`]
const jitters: [Duration] = [0us, 1us, -1us, 999us, 400ms]

pub fn pick<T: Copy>(edit rng: Rng, choices: [T]) -> T { choices[rng.below(choices.size)] }

fn mostly_first<T: Copy>(edit rng: Rng, choices: [T]) -> T {
  if rng.below(4) == 0 { pick(edit rng, choices) } else { choices[0] }
}

fn random_time(edit rng: Rng, minutes: Int) -> Moment {
  new_year = time.parse("2027-01-01T00:00:00Z") else panic("that's a time")
  new_year + 1m * rng.below(minutes) + if rng.below(2) == 0 { pick(edit rng, jitters) } else { 0s }
}

fn random_figures(edit rng: Rng) -> Map<Text, F64> {
  var figures = Map<Text, F64>()
  for name in rng.sample(figure_names, rng.below(3) + 1) {
    figures[name] = if rng.below(4) == 0 { pick(edit rng, extreme_figures) } else { rng.float() }
  }

  figures
}

// The windows start within the first `minutes` of 2027, and have no ids yet.
pub fn random_batch(edit rng: Rng, size: Size, minutes: Int) -> List<Kept> {
  (service, release) = (mostly_first(edit rng, services), pick(edit rng, releases))
  List.filled_by(size, _ => {
    starts_at = random_time(edit rng, minutes)
    length_seconds = mostly_first(edit rng, [60, 61, 120])
    Kept {
      id: "",
      service,
      release,
      metric: mostly_first(edit rng, metrics),
      kind: if rng.below(5) < 2 { "canary" } else { "baseline" },
      starts_at,
      ends_at: starts_at + 1s * length_seconds,
      length_seconds,
      mix: json.decode<Map<Text, F64>>(mostly_first(edit rng, mixes)),
      figures: random_figures(edit rng),
    }
  })
}

// ## Talking to the server

// Writes the mix in any order, and sometimes with a class that has no traffic.
fn Kept.request_json(self, edit rng: Rng) -> Text {
  var shares = @mix.map((class, share) => "\"{class}\":{share}")
  if rng.below(3) == 0 { shares.push(`"idle":0.0`) }
  rng.shuffle(edit shares)
  """
    \{"metric":"{@metric}","kind":"{@kind}","starts_at":"{@starts_at}","length_seconds":{@length_seconds},
    "mix":\{{shares.join(",")}},"figures":{json.encode(@figures)}}
    """
}

pub fn send(archive: Archive, batch: [Kept], edit rng: Rng) -> Reply {
  windows = batch.map(new => new.request_json(edit rng)).join(",")
  archive.pipeline.post(
    "{archive.team.path}/windows",
    "\{\"service\":\"{batch[0].service}\",\"release\":\"{batch[0].release}\",\"windows\":[{windows}]}",
  )
}

data Stored is Json { ids: List<Text> }

pub fn with_ids(batch: [Kept], reply: Reply) -> List<Kept> {
  ids = json.decode<Stored>(reply.body).ids
  expect ids.size == batch.size
  List.filled_by(batch.size, at => Kept { ..batch[at], id: ids[at] })
}

// Stores at least `count` random windows in an empty archive, and returns them.
pub fn fill(archive: Archive, edit rng: Rng, count: Size, minutes: Int) -> List<Kept> {
  var kept = List<Kept>()
  while kept.size < count {
    var batch = List<Kept>()
    for new in random_batch(edit rng, count / 8, minutes) {
      if not new.clashes_with_any(kept) and not new.clashes_with_any(batch) { batch.push(new) }
    }

    if not batch.is_empty() { kept.append(with_ids(batch, send(archive, batch, edit rng))) }
  }

  kept
}

data Listed is Json { items: List<json.RawJson>, next: Text? }

// Expects the pages to hold exactly `wanted`, `limit` at a time.
pub fn expect_pages<T: Json + Equal + Owned>(
  archive: Archive,
  path: Str,
  limit: Int,
  wanted: [T],
  filter: Str = "",
  sort: Str = "",
) {
  var after = "", left = wanted
  loop {
    reply = get(archive, path, filter, sort, "&limit={limit}&after={after}")
    expect reply.status() == 200
    page = json.decode<Listed>(reply.body)
    expect page.items.map(item => item.decode<T>()) == left.first_items(limit)
    left = left[page.items.size..]
    expect (page.next is none) == left.is_empty()
    after = page.next else break
  }
}

// ## The tests

const quota = 25

fn try_rename(archive: Archive, edit kept: List<Kept>, edit rng: Rng) {
  service = mostly_first(edit rng, services)
  (from, to) = (pick(edit rng, releases), pick(edit rng, releases))
  reply = rename(archive, from, to, service)
  count = kept.count(each => each.service == service and each.release == from)
  renamed = kept.map(each => {
    is_moved = each.service == service and each.release == from
    Kept { ..each, release: if is_moved { to } else { each.release } }
  })

  if from == to {
    expect reply.status() == 400
  } else if count == 0 {
    expect reply.status() == 404
  } else if first_clash(renamed, []) is not none {
    expect reply.status() == 409 and reply.text_at("error") == "overlap"
  } else {
    expect reply.int_at("renamed") == count
    kept = renamed
  }
}

fn take_step(archive: Archive, edit kept: List<Kept>, edit rng: Rng) {
  if not kept.is_empty() and rng.below(6) == 0 {
    gone = kept.remove(rng.below(kept.size))
    expect archive.team.owner.delete("{archive.team.path}/windows/{gone.id}").status() == 204
    return
  }

  batch = random_batch(edit rng, rng.below(3) + 1, minutes: 8)
  reply = send(archive, batch, edit rng)
  if first_clash(batch, kept) is some(at) {
    expect reply.status() == 409 and reply.text_at("message").starts_with("windows[{at}] ")
  } else if kept.size + batch.size > quota {
    expect reply.status() == 409 and reply.text_at("error") == "too_many_windows"
  } else {
    kept.append(with_ids(batch, reply))
  }
}

fn check_lists(archive: Archive, kept: [Kept], limit: Int) -> List<Report> {
  by_time = kept.sorted_by(each => (each.starts_at, each.id[..]))
  reports = by_time.filter(each => each.kind == "canary").map(canary => report_on(canary, kept))
  expect get(archive, "/windows/count").int_at("count") == kept.size
  expect_pages(archive, "/windows", 100, by_time)
  expect_pages(archive, "/comparisons", limit, reports)
  reports
}

// On a page, another canary's baseline could stand in for one that the database missed.
fn check_each_alone(archive: Archive, reports: [Report]) {
  for report in reports {
    reply = get(archive, "/windows/{report.canary.id}/comparison")
    expect json.decode<Report>(reply.body) == report
  }
}

test "each team's archive agrees with a plain list of only its own windows" (seed: u32) {
  set_time_limit(5m)
  with_settings(["MAX_WINDOWS_PER_TEAM={quota}"], () => {
    archives = [start_archive("ann"), start_archive("bo")]
    var lists = [List<Kept>(), List<Kept>()], rng = random.new(seed)
    for step in 1..=60 {
      team = rng.below(2)
      take_step(archives[team], edit lists[team], edit rng)
      if step % 4 == 0 { try_rename(archives[team], edit lists[team], edit rng) }
      if step % 20 != 0 { continue }
      for each_team in 0..2 {
        reports = check_lists(archives[each_team], lists[each_team], limit: rng.between(2, 8))
        if step == 60 { check_each_alone(archives[each_team], reports) }
      }
    }
  })
}

test "a crowded archive's comparisons agree with the plain list, over several full pages" {
  set_time_limit(5m)
  with_settings([], () => {
    (ours, theirs) = (start_archive("ann"), start_archive("bo"))
    var rng = random.new(1)
    _ = fill(theirs, edit rng, 200, minutes: 100)
    reports = check_lists(ours, fill(ours, edit rng, 550, minutes: 100), limit: 100)
    check_each_alone(ours, reports)

    // The windows have to be varied enough for that to show something.
    gaps = reports.filter_map(report => report.canary.starts_at - (try report.baseline).ends_at)
    expect reports.size > 200 and 100 < gaps.size < reports.size
    expect gaps.has(0us) and gaps.has(1us)
  })
}
