// Helpers that make random windows, and store them. There are few values of each field, so that
// windows often touch, overlap and tie, or miss doing so by the least that they can.
import json { Json }
import random { Rng }
import time
import server/scenarios { Reply }
import ./archives { Archive }
import ./choices { mostly_first, pick }
import ./plain_list { Kept, figure_names }

pub const services: [Str] = ["checkout", "Checkout"]
const metrics: [Str] = ["latency", "latency_p%"]

// Their order by bytes is neither a dictionary's nor a version's.
pub const releases: [Str] = ["v9", "v10", "V9", "é"]

const extreme_figures: [F64] = [0.0, 0.1, 5e-324, 1e100, -1e100, 9_007_199_254_740_994.0]
const mixes: [Str] = [`{"a":50,"b":50}`, `{"a":50.01,"b":49.99}`, `{"A":50,"b":50}`, `{"a":100}`]
const jitters: [Duration] = [0us, 1us, -1us, 999us, 400ms]

fn random_time(edit rng: Rng, minutes: Int) -> Moment {
  new_year = time.parse("2027-01-01T00:00:00Z") else panic("that's a time")
  new_year + 1m * rng.below(minutes) + if rng.below(2) == 0 { pick(edit rng, jitters) } else { 0s }
}

fn random_figures(edit rng: Rng) -> Map<Text, F64> {
  var figures = Map<Text, F64>()
  for name in rng.sample(figure_names, rng.below(3) + 1) {
    figures[name] = if rng.below(4) == 0 { pick(edit rng, extreme_figures) } else { rng.float() }
  }

  figures
}

// The windows start within the first `minutes` of 2027, and have no ids yet.
pub fn random_batch(edit rng: Rng, size: Size, minutes: Int) -> List<Kept> {
  (service, release) = (mostly_first(edit rng, services), pick(edit rng, releases))
  List.filled_by(size, _ => {
    starts_at = random_time(edit rng, minutes)
    length_seconds = mostly_first(edit rng, [60, 61, 120])
    Kept {
      id: "",
      service,
      release,
      metric: mostly_first(edit rng, metrics),
      kind: if rng.below(5) < 2 { "canary" } else { "baseline" },
      starts_at,
      ends_at: starts_at + 1s * length_seconds,
      length_seconds,
      mix: json.decode<Map<Text, F64>>(mostly_first(edit rng, mixes)),
      figures: random_figures(edit rng),
    }
  })
}

// ## Talking to the server

// Writes the mix in any order, and sometimes with a class that has no traffic.
fn Kept.request_json(self, edit rng: Rng) -> Text {
  var shares = @mix.map((class, share) => "\"{class}\":{share}")
  if rng.below(3) == 0 { shares.push(`"idle":0.0`) }
  rng.shuffle(edit shares)
  """
    \{"metric":"{@metric}","kind":"{@kind}","starts_at":"{@starts_at}","length_seconds":{@length_seconds},
    "mix":\{{shares.join(",")}},"figures":{json.encode(@figures)}}
    """
}

pub fn send(archive: Archive, batch: [Kept], edit rng: Rng) -> Reply {
  windows = batch.map(new => new.request_json(edit rng)).join(",")
  archive.pipeline.post(
    "{archive.team.path}/windows",
    "\{\"service\":\"{batch[0].service}\",\"release\":\"{batch[0].release}\",\"windows\":[{windows}]}",
  )
}

data Stored is Json { ids: List<Text> }

pub fn with_ids(batch: [Kept], reply: Reply) -> List<Kept> {
  ids = json.decode<Stored>(reply.body).ids
  expect ids.size == batch.size
  List.filled_by(batch.size, at => Kept { ..batch[at], id: ids[at] })
}

// Stores at least `count` random windows in an empty archive, and returns them.
pub fn fill(archive: Archive, edit rng: Rng, count: Size, minutes: Int) -> List<Kept> {
  var kept = List<Kept>()
  while kept.size < count {
    var batch = List<Kept>()
    for new in random_batch(edit rng, count / 8, minutes) {
      if not new.clashes_with_any(kept) and not new.clashes_with_any(batch) { batch.push(new) }
    }

    if not batch.is_empty() { kept.append(with_ids(batch, send(archive, batch, edit rng))) }
  }

  kept
}
