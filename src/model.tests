// Runs random stores and deletes by two teams on the server, and on a plain list that follows the
// spec's words. The list's rules call nothing of the server's.
import random { Rng }
import server/scenarios
import ./main { with_server }
import ./searching { get }
import ./storing { Archive, Sample, start_archive }

with scenarios

// The first two are the same mix.
const mixes: [Str] = [`{"a":50,"b":50}`, `{"b":50.0,"c":0,"a":50}`, `{"a":100}`]

data Kept { id: Text, service: Text, release: Text, mean: Int, sample: Sample }

fn Kept.start(self) -> Int { @sample.minute }
fn Kept.end(self) -> Int { @sample.minute + @sample.minutes }
fn Kept.is_even_mix(self) -> Bool { @sample.mix != mixes[2] }

fn Kept.is_same_series(self, other: Kept) -> Bool {
  @service == other.service and @sample.metric == other.sample.metric
}

fn Kept.clashes_with(self, other: Kept) -> Bool {
  @is_same_series(other)
    and @release == other.release
    and @start() < other.end()
    and other.start() < @end()
}

fn baseline_for(canary: Kept, kept: [Kept]) -> Kept? {
  alike = kept.filter(other => {
    other.sample.kind == :baseline
      and other.is_same_series(canary)
      and other.release != canary.release
      and other.is_even_mix() == canary.is_even_mix()
      and other.sample.minutes == canary.sample.minutes
      and other.end() <= canary.start()
  })

  alike.sorted_by(other => (other.end(), other.release[..])).pop()
}

// There are few values of each field, so that windows often touch, overlap and tie.
fn random_window(edit rng: Rng) -> Kept {
  mean = rng.below(1_000)
  sample = Sample {
    minute: rng.below(12),
    minutes: if rng.below(4) == 0 { 2 } else { 1 },
    kind: if rng.below(3) == 0 { :canary } else { :baseline },
    metric: if rng.below(6) == 0 { "errors" } else { "latency" },
    mix: mixes[rng.below(3)],
    figures: "\{\"mean\":{mean}}",
  }

  service = if rng.below(6) == 0 { "search" } else { "checkout" }
  Kept { id: "", service, release: "v{rng.below(3)}", mean, sample }
}

fn take_step(archive: Archive, edit kept: List<Kept>, edit rng: Rng) {
  if not kept.is_empty() and rng.below(10) == 0 {
    gone = kept.remove(rng.below(kept.size))
    expect archive.team.owner.delete("{archive.team.path}/windows/{gone.id}").status() == 204
    return
  }

  new = random_window(edit rng)
  reply = archive.store(new.release, [copy new.sample], new.service)
  if kept.any(other => other.clashes_with(new)) {
    expect reply.status() == 409
  } else {
    kept.push(Kept { ..new, id: reply.text_at("ids.0") })
  }
}

fn check_reports(archive: Archive, kept: [Kept]) {
  expect get(archive, "/windows/count").int_at("count") == kept.size
  canaries =
    kept.filter(each => each.sample.kind == :canary).sorted_by(each => (each.start(), each.id[..]))
  reply = get(archive, "/comparisons")
  expect reply.int_at("items.size") == canaries.size
  for at, canary in canaries {
    expect reply.text_at("items.{at}.canary.id") == canary.id
    if baseline_for(canary, kept) is some(baseline) {
      expect reply.text_at("items.{at}.baseline.id") == baseline.id
      expect reply.int_at("items.{at}.differences.0.change") == canary.mean - baseline.mean
    } else {
      expect reply.text_at("items.{at}.status") == "unpaired"
    }
  }
}

test "each team's archive agrees with a plain list of only its own windows" (seed: u32) {
  set_time_limit(5m)
  with_server(() => {
    archives = [start_archive("ann"), start_archive("bo")]
    var lists = [List<Kept>(), List<Kept>()], rng = random.new(seed)
    for step in 1..=60 {
      team = rng.below(2)
      take_step(archives[team], edit lists[team], edit rng)
      if step % 20 == 0 {
        for each_team in 0..2 { check_reports(archives[each_team], lists[each_team]) }
      }
    }
  })
}
