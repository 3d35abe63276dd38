import random { Rng }
import server/scenarios { Reply, anonymous, kill, start }
import server/test_db
import ./helpers/archives { Archive, Sample, get, start_archive }
import ./helpers/choices { pick }
import ./helpers/pages { all_pages, items_in }
import ./helpers/people { sign_up }
import ./main { with_server }

with scenarios

// Follows the pages, two windows at a time, and describes each window.
fn found(archive: Archive, filter: Str, sort: Str = "") -> List<Text> {
  windows =
    all_pages(archive, "/windows", filter, sort, limit: 2).flat_map(page => items_in<Window>(page))
  expect get(archive, "/windows/count", filter).int_at("count") == windows.size
  windows.map(each => "{each.release} {each.metric}")
}

fn filled_archive(name: Str) -> Archive {
  archive = start_archive(name)
  _ = archive.store("v1", [Sample { minute: 30 }, Sample { minute: 0, metric: "errors" }])
  _ = archive.store("v2", [
    Sample { minute: 40, kind: :canary },
    Sample { minute: 10, metric: "errors" },
  ])
  _ = archive.store("s1", [Sample { minute: 20, mix: `{"read":100}` }], service: "search")
  archive
}

test "a window reads back as it was stored, even after a crash" {
  with_server(() => {
    archive = start_archive("ann")
    id = archive.store("v1", [Sample { figures: `{"mean":0.1,"p99":1e21}` }]).text_at("ids.0")
    kill()
    start([])

    reply = get(archive, "/windows/{id}")
    expect reply.text_at("service") == "checkout" and reply.text_at("kind") == "baseline"
    expect reply.text_at("starts_at") == "2027-01-01T00:00:00.000Z"
    expect reply.text_at("ends_at") == "2027-01-01T00:10:00.000Z"
    expect reply.int_at("length_seconds") == 600
    expect reply.json_at("mix") == `{"read":80.00,"write":20.00}`
    expect json.decode<Map<Text, F64>>(reply.json_at("figures"))
      == Map.of_pairs([("mean", 0.1), ("p99", 1e21)])
    expect get(archive, "/windows").json_at("items.0") == reply.body
  })
}

test "windows are filtered by service, release, metric and time" {
  with_server(() => {
    archive = filled_archive("ann")
    expect found(archive, `service = "search"`) == ["s1 latency"]
    expect found(archive, `release in ("v2", "v3")`) == ["v2 errors", "v2 latency"]
    expect found(archive, `metric = "latency" and kind != "canary"`) == ["s1 latency", "v1 latency"]
    expect found(archive, "starts_at >= 2027-01-01T00:10:00Z and ends_at <= 2027-01-01T00:30:00Z")
      == ["v2 errors", "s1 latency"]
    expect found(archive, `mix = '{"read":100.00}'`) == ["s1 latency"]
    expect found(archive, "starts_at < 2027-01-01").is_empty()
  })
}

test "windows are sorted by time, or by the fields that are asked for" {
  with_server(() => {
    archive = filled_archive("ann")
    by_time = found(archive, "")
    expect by_time == ["v1 errors", "v2 errors", "s1 latency", "v1 latency", "v2 latency"]
    expect found(archive, "", "-starts_at") == by_time.reversed()
    expect found(archive, "", "-service,metric,-release")
      == ["s1 latency", "v2 errors", "v1 errors", "v2 latency", "v1 latency"]

    // Pages that end in the middle of a tie lose and repeat nothing.
    expect found(archive, "", "service").sorted() == by_time.sorted()
  })
}

test "a search that makes no sense is refused" {
  with_server(() => {
    archive = filled_archive("ann")
    for filter in ["service =", `team != ""`, "starts_at = 5", `service.any()`, "service = $me"] {
      expect get(archive, "/windows", filter).status() == 400
    }

    expect get(archive, "/windows", sort: "team").status() == 400
    expect get(archive, "/windows", more: "&after=nonsense").status() == 400
  })
}

fn refuses_parameter(reply: Reply, name: Str) -> Bool {
  reply.status() == 400
    and reply.text_at("message")
      == "{name}: isn't a parameter of a search, which takes only filter, sort, limit and after"
}

test "a search refuses a parameter that it doesn't know, and names it" {
  with_server(() => {
    archive = start_archive("ann")
    _ = archive.store("v1", [Sample {}, Sample { minute: 10 }])
    _ = archive.store("v1", [Sample {}], service: "search")
    for more in ["", "&limit=1", "&limit=many&after=nonsense"] {
      expect get(archive, "/windows/count", `service = "checkout"`, "", more).int_at("count") == 2
    }

    (ann, path) = (archive.team.owner, archive.team.path)
    for (target, name) in [
      ("/windows/count?service=checkout", "service"),
      ("/windows?fitler=", "fitler"),
      ("/windows?Sort=id", "Sort"),
      ("/comparisons?limit=5&release=v3", "release"),
      ("/comparisons?limit=0&release", "release"),
    ] {
      expect refuses_parameter(ann.get("{path}{target}"), name)
    }

    expect ann.get("{path}/windows?filter=&sort=&after=").int_at("items.size") == 3
  })
}

// Each of these changes the lists that are found below, so none can be ignored unnoticed.
const known: List<(Text, Text)> = [
  ("filter", `release = "v1"`),
  ("sort", "-starts_at"),
  ("limit", "1"),
]

// Escapes some of the bytes that needn't be, as a client may.
fn spelled(text: Str, edit rng: Rng) -> Text {
  var spelling = ""
  for byte in text.bytes {
    if byte.is_letter() and rng.chance(0.8) {
      spelling.add("{Char(byte)}")
    } else {
      spelling.add("%{byte.hex(2)}")
    }
  }

  spelling
}

fn query_of(pairs: [(Text, Text)], edit rng: Rng) -> Text {
  pairs.map(((name, value)) => "{spelled(name, edit rng)}={spelled(value, edit rng)}").join("&")
}

type Word = Text where it.size <= 40

test "every parameter of a search is either obeyed or refused by name" (word: Word, seed: u32) {
  with_server(() => {
    archive = start_archive("ann")
    canaries = [0, 10].map(minute => Sample { minute, kind: :canary })
    _ = archive.store("v1", canaries)
    _ = archive.store("v2", [Sample { minute: 20, kind: :canary }])

    var rng = random.new(seed)
    real = pick(edit rng, ["filter", "sort", "limit", "after"])
    names: List<Text> = [
      word,
      "{real}{word}",
      "{word}{real}",
      real.upper_ascii(),
      real[1..],
      "{real}[]",
      "{real}.x",
      pick(edit rng, ["team", "id", "service", "release", "metric", "kind", "starts_at"]),
    ]

    for route in ["/windows", "/windows/count", "/comparisons"] {
      path: Text = "{archive.team.path}{route}"
      plain = get(archive, route, known[0].1, known[1].1, "&limit=1")
      expect plain.status() == 200
      expect archive.team.owner.get("{path}?{query_of(known, edit rng)}").body == plain.body

      for name in names.filter(each => each is not "filter" | "sort" | "limit" | "after" | "") {
        var pairs = known.filter(_ => rng.chance(0.5))
        pairs.insert(rng.below(pairs.size + 1), (name, pick(edit rng, [copy word, "", "1"])))
        expect refuses_parameter(archive.team.owner.get("{path}?{query_of(pairs, edit rng)}"), name)
      }

      expect archive.team.owner.get("{path}?={spelled(word, edit rng)}").status() == 400
    }
  })
}

test "a stranger's search gets 401 or 404, whatever its parameters" {
  with_server(() => {
    (archive, outsider) = (start_archive("ann"), sign_up("bo"))
    for route in ["windows", "windows/count", "comparisons"] {
      target: Text = "{archive.team.path}/{route}?service=checkout"
      expect outsider.get(target).status() == 404
      expect anonymous().get(target).status() == 401
      expect archive.pipeline.get(target).status() == 401
    }
  })
}

test "no filter reaches another team's windows" {
  with_server(() => {
    (ours, theirs) = (start_archive("ann"), filled_archive("bo"))
    _ = ours.store("ours", [Sample {}])
    id = get(theirs, "/windows").text_at("items.0.id")
    expect found(ours, `true or service = "search"`) == ["ours latency"]
    expect found(ours, "id = \"{id}\"").is_empty()
    expect get(ours, "/windows/{id}").status() == 404
    expect ours.team.owner.get("{theirs.team.path}/windows").status() == 404
    expect ours.pipeline.get("{ours.team.path}/windows").status() == 401
  })
}

test "a stored window is still read if its names would now be refused" {
  with_server(() => {
    archive = start_archive("ann")
    _ = archive.store("v1", [Sample {}])
    with db.Pool = db.new_pool(), db.Db = test_db.of_scene() {
      expect db.execute(
        `update metric_window set mix = '{"a\u00a0":100}', figures = '{"b\u0085":1}'`
      ) == 1
    }

    expect found(archive, "") == ["v1 latency"]
  })
}
