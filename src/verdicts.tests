import tasks
import server/scenarios { anonymous }
import ./helpers/archives {
  Archive, Sample, ann_and_bob, ask, get, names_parameter, nine, p99_threshold, p99_with, set_list,
  start_archive, summary, with_baselines, worst,
}
import ./helpers/people { sign_up }
import ./main { with_server }

with scenarios

fn sample(metric: Str, figure: Str, value: F64, minute: Int) -> Sample {
  Sample { metric, minute, figures: json.object().put(figure, value).finish() }
}

const baselines: List<Sample> = [
  sample("latency", "p99", 200.0, nine),
  sample("errors", "rate", 0.0, nine),
  sample("throughput", "rps", 100.0, nine),
]

// Stores canaries of v2, ten minutes apart, and returns their ids. The first ever is at 09:10.
fn Archive.add_canaries(
  self,
  values: [F64],
  after: Int = 0,
  metric: Str = "latency",
  figure: Str = "p99",
) -> List<Text> {
  reply = @store("v2", List.filled_by(values.size, at => {
    Sample { ..sample(metric, figure, values[at], nine + 10 * (after + at + 1)), kind: :canary }
  }))

  json.parse(reply.body).at("ids").decode<List<Text>>()
}

test "a release passes until a canary breaches, and `since` leaves out earlier canaries" {
  with_server(() => {
    archive = with_baselines("ann", baselines)
    _ = archive.add_canaries([210.0, 220.0, 150.0])
    expect ask(archive).body
      == `{"service":"checkout","release":"v2","verdict":"pass","thresholds":[{"metric":"latency",`
        + `"figure":"p99","worse":"higher","allowed_change":null,"allowed_percent":10,"tolerated":0,`
        + `"min_windows":1,"status":"pass","within":3,"breached":0,"unpaired":0,"missing":0,"worst":null}]}`

    ids = archive.add_canaries([230.0, 260.0, 260.0], after: 3)
    reply = ask(archive)
    expect summary(reply) == "fail; fail within 3 breached 3" and worst(reply) == ids[1]
    engineer = archive.team.add_person("bo", :engineer)
    expect engineer.get("{archive.team.path}/verdict?service=checkout&release=v2").body
      == reply.body

    for (since, wanted) in [
      ("2027-01-07T09:50:00Z", "fail; fail breached 2"),
      ("2027-01-07T10:50:00%2B01:00", "fail; fail breached 2"),
      ("2027-01-07T09:50:00.000001Z", "fail; fail breached 1"),
      ("2027-01-07T10:00:01Z", "inconclusive; inconclusive"),
      ("0000-01-01T00:00:00Z", "fail; fail within 3 breached 3"),
      ("9999-12-31T23:59:59Z", "inconclusive; inconclusive"),
    ] {
      expect summary(ask(archive, "service=checkout&release=v2&since={since}")) == wanted
    }
  })
}

test "a canary with a mistyped future year counts in a later trial" {
  with_server(() => {
    archive = with_baselines("ann", [sample("latency", "p99", 100.0, nine)])
    minute = (45 * 365 + 11) * 1_440 + 550
    id = archive.store("v2", [Sample { ..sample("latency", "p99", 100.0, minute), kind: :canary }])
      .text_at("ids.0")
    expect get(archive, "/windows/{id}").text_at("starts_at") == "2072-01-01T09:10:00.000Z"
    expect summary(ask(archive, "service=checkout&release=v2&since=2027-01-08T09:00:00Z"))
      == "pass; pass within 1"
  })
}

test "a canary that can't be judged uses up what's tolerated, until its baseline arrives" {
  with_server(() => {
    archive = with_baselines("ann", baselines, [p99_with(`"tolerated":1,"min_windows":2`)])
    ids = archive.add_canaries([200.0, 230.0])
    expect summary(ask(archive)) == "inconclusive; inconclusive within 1 breached 1"
    _ = archive.add_canaries([205.0], after: 2)
    passed = ask(archive)
    expect summary(passed) == "pass; pass within 2 breached 1" and worst(passed) == ids[1]

    reads = Sample { ..sample("latency", "p99", 200.0, nine + 40), mix: `{"read":100}` }
    fourth = archive.store("v2", [Sample { ..reads, kind: :canary }]).text_at("ids.0")
    expect summary(ask(archive)) == "inconclusive; inconclusive within 2 breached 1 unpaired 1"
    _ = archive.store("v1", [Sample { ..reads, minute: nine - 60, figures: `{"p99":100}` }])
    expect summary(ask(archive)) == "fail; fail within 2 breached 2"
    expect worst(ask(archive)) == fourth

    expect archive.team.owner.delete("{archive.team.path}/windows/{fourth}").status() == 204
    expect ask(archive).body == passed.body
  })
}

test "a breach exceeds every allowance, and any rise from zero exceeds a percentage" {
  with_server(() => {
    on_rate = `{"metric":"errors","figure":"rate","worse":"higher","allowed_percent":50}`
    archive = with_baselines("ann", baselines, [on_rate])
    _ = archive.add_canaries([0.0, 0.25], metric: "errors", figure: "rate")
    expect summary(ask(archive)) == "fail; fail within 1 breached 1"
    _ = set_list(archive, [on_rate.replace("}", `,"allowed_change":0.25}`)])
    expect summary(ask(archive)) == "pass; pass within 2"

    _ = set_list(archive, [p99_with(`"allowed_change":50`)])
    _ = archive.add_canaries([230.0, 250.0, 251.0])
    expect summary(ask(archive)) == "fail; fail within 2 breached 1"
    expect ask(archive).text_at("thresholds.0.figure") == "p99"
  })
}

test "each threshold judges its own metric, and one that fails decides the verdict" {
  with_server(() => {
    on_rps = `{"metric":"throughput","figure":"rps","worse":"lower","allowed_change":5}`
    archive = with_baselines("ann", baselines, [on_rps, p99_threshold])
    _ = archive.add_canaries([95.0, 140.0], metric: "throughput", figure: "rps")
    _ = archive.add_canaries([40.0], figure: "mean")
    before = ask(archive)
    expect summary(before) == "inconclusive; pass within 2; inconclusive missing 1"
    _ = archive.add_canaries([1.0], metric: "cpu")
    expect ask(archive).body == before.body

    ids = archive.add_canaries([94.0, 80.0], after: 2, metric: "throughput", figure: "rps")
    expect summary(ask(archive)) == "fail; fail within 2 breached 2; inconclusive missing 1"
    expect worst(ask(archive)) == ids[1]
  })
}

test "with no thresholds or no canaries it's inconclusive, whatever another team has" {
  with_server(() => {
    ours = with_baselines("ann", baselines, [])
    _ = ours.add_canaries([200.0])
    expect summary(ask(ours)) == "inconclusive"

    _ = set_list(ours, [p99_threshold])
    queries: List<Text> = ["v2", "v1", "v3"].map(release => "service=checkout&release={release}")
      + ["service=search&release=v2"]
    before = queries.map(query => ask(ours, query))
    expect before.map(summary) == [
      "pass; pass within 1",
      "inconclusive; inconclusive",
      "inconclusive; inconclusive",
      "inconclusive",
    ]

    // Their baseline would be the nearest to our canary.
    theirs = start_archive("bo")
    _ = set_list(theirs, [p99_threshold.replace("10", "0")])
    _ = theirs.store("v9", [sample("latency", "p99", 1.0, nine)])
    _ = theirs.store("v1", [sample("latency", "p99", 1.0, nine)])
    _ = theirs.add_canaries([900.0])
    expect summary(ask(theirs)) == "fail; fail breached 1"
    expect queries.map(query => ask(ours, query).body) == before.map(reply => copy reply.body)

    _ = set_list(ours, [])
    expect summary(ask(ours)) == "inconclusive"
  })
}

test "a verdict is of one moment, while others set thresholds, store and delete" {
  set_time_limit(5m)
  with_server(() => {
    archive = with_baselines("ann", baselines)
    first = archive.add_canaries([200.0])[0]

    // The old thresholds with the new canaries would give `fail`, which was never true.
    in_order: List<Text> = [
      "pass; pass within 1",
      "inconclusive; inconclusive within 1",
      "pass; pass within 2 breached 2",
      "inconclusive; inconclusive within 1 breached 2",
    ]
    (replies, _) = simulate(
      only: [],
      () => tasks.all(
        () => tasks.map_index(3, _ => ask(archive)),
        () => {
          expect set_list(archive, [p99_with(`"tolerated":2,"min_windows":2`)]).status() == 204
          _ = archive.add_canaries([200.0, 900.0, 900.0], after: 1)
          expect archive.team.owner.delete("{archive.team.path}/windows/{first}").status() == 204
        },
      ),
    )

    for reply in replies { expect in_order.has(summary(reply)) }
    expect summary(ask(archive)) == in_order[3]
  })
}

test "whatever fails, a verdict is whole or isn't given" {
  set_time_limit(5m)
  with_server(() => {
    archive = with_baselines("ann", baselines)
    _ = archive.add_canaries([200.0, 900.0])
    reply = simulate(() => ask(archive))
    if reply.end is :status(200) { expect summary(reply) == "fail; fail within 1 breached 1" }
  })
}

test "the team's people and live keys get a verdict, and a key gains nothing else" {
  with_server(() => {
    (ann, bob) = ann_and_bob()
    (path, other) = (ann.team.path, start_archive("cy"))
    engineer = ann.team.add_person("di", :engineer)
    for client in [copy ann.team.owner, engineer, copy ann.pipeline, copy bob.pipeline] {
      expect client.get("{path}/verdict?service=checkout&release=v2").status() == 200
    }

    for route in ["thresholds?service=checkout", "windows", "comparisons"] {
      expect ann.pipeline.get("{path}/{route}").status() == 401
    }

    expect ann.team.owner.delete(ann.team.path_of("bob")).status() == 204
    for (client, status) in [
      (copy other.team.owner, 404),
      (copy other.pipeline, 404),
      (sign_up("eve"), 404),
      (copy bob.team.owner, 404),
      (copy bob.pipeline, 401),
      (anonymous(), 401),
    ] {
      for query in ["", "service=checkout&release=v2", "sinse=1"] {
        expect client.get("{path}/verdict?{query}").status() == status
      }
    }
  })
}

test "a request for a verdict names a parameter that's missing, malformed or unknown" {
  with_server(() => {
    archive = start_archive("ann")
    for (query, name) in [
      ("service=checkout", "release"),
      ("release=v2", "service"),
      ("service=checkout&release=", "release"),
      ("service=checkout&release=v2%0A", "release"),
      ("service=checkout&release=v%ff", "release"),
      ("service=checkout&release=v2&release=v3", "release"),
      ("service=checkout&relaese=v2", "relaese"),
      ("service=checkout&release=v2&sinse=2027-01-07T09:00:00Z", "sinse"),
      ("service=checkout&release=v2&since=yesterday", "since"),
      ("service=checkout&release=v2&since=2027-01-07T09:00:00", "since"),
      ("service=checkout&release=v2&since=", "since"),
    ] {
      expect names_parameter(ask(archive, query), name)
    }
  })
}

// Returns the archive of a new team that has one baseline, one canary and one threshold.
fn with_one_move(before: F64, after: F64, worse: Str, allowance: Str) -> Archive {
  threshold = "\{\"metric\":\"latency\",\"figure\":\"p99\",\"worse\":\"{worse}\",{allowance}}"
  archive = with_baselines("ann", [sample("latency", "p99", before, nine)], [threshold])
  _ = archive.add_canaries([after])
  archive
}

const ten_percent = `"allowed_percent":10`

test "a figure that's at its allowance, or within a billionth of it, passes" {
  (before, after, worse, allowance) = each(
    (1.0, 1.1, "higher", ten_percent),
    (0.3, 0.33, "higher", ten_percent),
    (200.0, 220.0, "higher", ten_percent),
    (1.0, 1.10000000001, "higher", ten_percent),
    (0.1, 0.4, "higher", `"allowed_change":0.3`),
    (99.9, 99.8, "lower", `"allowed_change":0.1`),
  )
  with_server(() => {
    expect summary(ask(with_one_move(before, after, worse, allowance))) == "pass; pass within 1"
  })
}

test "a figure that's any further beyond its allowance fails" {
  (before, after, worse, allowance) = each(
    (1.0, 1.1000001, "higher", ten_percent),
    (1_000_000_000.0, 1_100_000_001.0, "higher", ten_percent),
    (0.0, 0.000000000001, "higher", ten_percent),
    (1.0, 1.000000000001, "higher", `"allowed_change":0`),
    (99.9, 99.79999, "lower", `"allowed_change":0.1`),
  )
  with_server(() => {
    expect summary(ask(with_one_move(before, after, worse, allowance))) == "fail; fail breached 1"
  })
}

test "a comparison's percent isn't rounded to match its verdict" {
  with_server(() => {
    archive = with_one_move(1.0, 1.1, "higher", ten_percent)
    compared = archive.team.owner.get("{archive.team.path}/comparisons")
    expect compared.json_at("items.0.differences.0.percent") == "10.000000000000009"
  })
}
