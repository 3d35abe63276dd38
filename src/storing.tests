import tasks
import server/scenarios
import server/test_db
import ./helpers/archives { Archive, Sample, ask, get, nine, start_archive, summary }
import ./helpers/people { new_pipeline, password_of, request_key, start_team, with_key }
import ./main { with_server }

with scenarios

fn stored_count() -> Int { test_db.rows("select id from metric_window").size }

test "windows of one release and metric may touch, but not overlap" {
  with_server(() => {
    archive = start_archive("ann")
    expect archive.store("v1", [Sample { minute: 10 }]).status() == 201
    for (minute, minutes) in [(10, 10), (1, 10), (19, 10), (12, 2), (0, 30)] {
      other = Sample { minute, minutes, kind: :canary, mix: `{"read":100}` }
      expect archive.store("v1", [other]).text_at("error") == "overlap"
    }

    expect archive.store("v1", [Sample { minute: 0 }, Sample { minute: 20 }]).int_at("ids.size")
      == 2
  })
}

test "another release, metric, service or team may have a window at the same time" {
  with_server(() => {
    archive = start_archive("ann")
    expect archive.store("v1", [Sample {}, Sample { metric: "errors" }]).status() == 201
    expect archive.store("v2", [Sample {}]).status() == 201
    expect archive.store("v1", [Sample {}], service: "search").status() == 201
    expect start_archive("bo").store("v1", [Sample {}]).status() == 201
  })
}

test "a batch that overlaps itself is refused whole, and the reply says where" {
  with_server(() => {
    samples = [Sample {}, Sample { minute: 10 }, Sample { minute: 5 }]
    reply = start_archive("ann").store("v1", samples)
    expect reply.status() == 409 and reply.text_at("message").starts_with("windows[2] ")
    expect stored_count() == 0
  })
}

test "of several overlapping batches that are sent at once, one is stored" {
  with_server(() => {
    archive = start_archive("ann")
    statuses = simulate(only: [], () => tasks.map_index(3, i => {
      archive.store("v1", [Sample { minute: 100 * (i + 1) }, Sample { minute: i }]).status()
    }))

    expect statuses.sorted() == [201, 409, 409] and stored_count() == 2
  })
}

test "whatever fails, a batch is stored whole, and a retry doesn't store it again" {
  set_time_limit(5m)
  with_server(() => {
    var archive = start_archive("ann")
    archive.pipeline = archive.pipeline.with_header("idempotency-key", "run-17")
    samples = [Sample {}, Sample { minute: 10 }]
    first = simulate(() => archive.store("v1", samples))
    expect stored_count() == 2 or (stored_count() == 0 and first.end is not :status(201))

    retry = archive.store("v1", samples)
    expect retry.status() == 201 and stored_count() == 2
    if first.end is :status(201) { expect retry.body == first.body }
  })
}

test "a batch that's refused doesn't use up its idempotency key" {
  with_server(() => {
    archive = start_archive("ann")
    expect archive.store("v1", [Sample { minute: nine }]).status() == 201
    samples: List<Sample> = [10, 20, 0, 30, 20].map(minute => Sample { minute: nine + minute })
    refusal = archive.with_retry_key("K").store("v1", samples)
    expect refusal.status() == 409 and refusal.text_at("error") == "overlap"
    expect refusal.text_at("message").starts_with("windows[2] ")
    expect get(archive, "/windows/count").int_at("count") == 1

    expect archive.with_retry_key("K").store("v1", samples[..2]).status() == 201
    expect get(archive, "/windows/count").int_at("count") == 3
  })
}

test "a retried batch is only recognized if the same key sends it" {
  with_server(() => {
    first = start_archive("ann").with_retry_key("K")
    second = Archive { team: first.team, pipeline: new_pipeline(first.team) }.with_retry_key("K")
    batch = [Sample { minute: nine }]
    id = first.store("v1", batch).text_at("ids.0")
    refusal = second.store("v1", batch)
    expect refusal.status() == 409 and refusal.text_at("error") == "overlap"
    retry = first.store("v1", batch)
    expect retry.status() == 201 and retry.text_at("ids.0") == id
  })
}

test "a window that makes no sense is refused, and the reply names the field" {
  with_server(() => {
    archive = start_archive("ann")
    cases = [
      ("length_seconds", Sample { minutes: 0 }),
      ("length_seconds", Sample { minutes: 367 * 1_440 }),
      ("starts_at", Sample { minute: -58 * 525_600 }),
      ("starts_at", Sample { minute: 7_000 * 525_600 }),
      ("metric", Sample { metric: "" }),
      ("mix", Sample { mix: `{"read":99}` }),
      ("figures", Sample { figures: `{}` }),
      ("figures.mean", Sample { figures: `{"mean":1e101}` }),
      ("figures.mean", Sample { figures: `{"mean":"NaN"}` }),
    ]

    for (field, sample) in cases {
      reply = archive.store("v1", [sample])
      expect reply.status() == 400 and reply.text_at("field") == "windows[0].{field}"
    }

    expect archive.store("v1", []).status() == 400 and stored_count() == 0
  })
}

test "only a live key of the team's stores windows" {
  with_server(() => {
    team = start_team("ann")
    made = request_key(team, team.owner, password_of("ann"))
    expect Archive { team, pipeline: team.owner }.store("v1", [Sample {}]).status() == 401
    expect Archive { team, pipeline: start_archive("bo").pipeline }.store("v1", [Sample {}])
        .status()
      == 404

    archive = Archive { team, pipeline: with_key(made) }
    expect archive.store("v1", [Sample {}]).status() == 201
    expect team.owner.delete("{team.path}/keys/{made.text_at("id")}").status() == 204
    expect archive.store("v2", [Sample {}]).status() == 401
  })
}

test "only the team's owner deletes a window, which frees its time" {
  with_server(() => {
    (archive, stranger) = (start_archive("ann"), start_team("cy"))
    id = archive.store("v1", [Sample {}]).text_at("ids.0")
    path: Text = "{archive.team.path}/windows/{id}"
    expect archive.team.add_person("bo", :engineer).delete(path).status() == 403
    expect archive.pipeline.delete(path).status() == 401
    expect stranger.owner.delete("{stranger.path}/windows/{id}").status() == 404

    expect archive.team.owner.delete(path).status() == 204
    expect archive.team.owner.delete(path).status() == 404
    expect archive.store("v1", [Sample {}]).status() == 201
  })
}

test "no name may have a control character, or a space at either end, even beyond ASCII" {
  with_server(() => {
    archive = start_archive("ann")
    for at, (name, status) in [
      (`a\u0085b`, 400),
      (`a\u009bb`, 400),
      (`a\u00a0`, 400),
      (`\u3000a`, 400),
      (`a\u00a0b`, 201),
      ("größe", 201),
    ] {
      expect archive.store("v1", [Sample {}], service: name).status() == status
      expect archive.store(name, [Sample {}]).status() == status
      for sample in [
        Sample { metric: name },
        Sample { mix: "\{\"{name}\":100}" },
        Sample { minute: 10, figures: "\{\"{name}\":1}" },
      ] {
        expect archive.store("v{at}", [sample]).status() == status
      }
    }
  })
}

test "a read may ask about a name that a write would refuse, unless the fault is in ASCII" {
  with_server(() => {
    archive = start_archive("ann")
    stored = archive.store("v1", [Sample { minute: nine }], service: "x\u{a0}")
    expect stored.status() == 400
    expect stored.text_at("message")
      == "service: must have no control characters, and no space at either end"
    expect summary(ask(archive, "service=x%C2%A0&release=v1")) == "inconclusive"
    list = archive.team.owner.get("{archive.team.path}/thresholds?service=x%C2%A0")
    expect list.status() == 200 and list.json_at("thresholds") == "[]"

    refusal = ask(archive, "service=%20x&release=v1")
    expect refusal.status() == 400
    expect refusal.text_at("message")
      == "service: must have 1 to 200 bytes, with no control characters and no space at either end"
  })
}
