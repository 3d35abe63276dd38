import tasks
import server/scenarios { Reply, TestClient }
import server/test_db
import ./helpers/archives { Archive, Sample, start_archive }
import ./helpers/people { password_of, request_key, start_team, with_key }
import ./main { with_server }

with scenarios

fn stored_count() -> Int { test_db.rows("select id from metric_window").size }

test "windows of one release and metric may touch, but not overlap" {
  with_server(() => {
    archive = start_archive("ann")
    expect archive.store("v1", [Sample { minute: 10 }]).status() == 201
    for (minute, minutes) in [(10, 10), (1, 10), (19, 10), (12, 2), (0, 30)] {
      other = Sample { minute, minutes, kind: :canary, mix: `{"read":100}` }
      expect archive.store("v1", [other]).text_at("error") == "overlap"
    }

    expect archive.store("v1", [Sample { minute: 0 }, Sample { minute: 20 }]).int_at("ids.size")
      == 2
  })
}

test "another release, metric, service or team may have a window at the same time" {
  with_server(() => {
    archive = start_archive("ann")
    expect archive.store("v1", [Sample {}, Sample { metric: "errors" }]).status() == 201
    expect archive.store("v2", [Sample {}]).status() == 201
    expect archive.store("v1", [Sample {}], service: "search").status() == 201
    expect start_archive("bo").store("v1", [Sample {}]).status() == 201
  })
}

test "a batch that overlaps itself is refused whole, and the reply says where" {
  with_server(() => {
    samples = [Sample {}, Sample { minute: 10 }, Sample { minute: 5 }]
    reply = start_archive("ann").store("v1", samples)
    expect reply.status() == 409 and reply.text_at("message").starts_with("windows[2] ")
    expect stored_count() == 0
  })
}

test "of several overlapping batches that are sent at once, one is stored" {
  with_server(() => {
    archive = start_archive("ann")
    statuses = simulate(only: [], () => tasks.map_index(3, i => {
      archive.store("v1", [Sample { minute: 100 * (i + 1) }, Sample { minute: i }]).status()
    }))

    expect statuses.sorted() == [201, 409, 409] and stored_count() == 2
  })
}

test "whatever fails, a batch is stored whole, and a retry doesn't store it again" {
  set_time_limit(5m)
  with_server(() => {
    var archive = start_archive("ann")
    archive.pipeline = archive.pipeline.with_header("idempotency-key", "run-17")
    samples = [Sample {}, Sample { minute: 10 }]
    first = simulate(() => archive.store("v1", samples))
    expect stored_count() == 2 or (stored_count() == 0 and first.end is not :status(201))

    retry = archive.store("v1", samples)
    expect retry.status() == 201 and stored_count() == 2
    if first.end is :status(201) { expect retry.body == first.body }
  })
}

test "a window that makes no sense is refused, and the reply names the field" {
  with_server(() => {
    archive = start_archive("ann")
    cases = [
      ("length_seconds", Sample { minutes: 0 }),
      ("length_seconds", Sample { minutes: 367 * 1_440 }),
      ("starts_at", Sample { minute: -58 * 525_600 }),
      ("starts_at", Sample { minute: 7_000 * 525_600 }),
      ("metric", Sample { metric: "" }),
      ("mix", Sample { mix: `{"read":99}` }),
      ("figures", Sample { figures: `{}` }),
      ("figures.mean", Sample { figures: `{"mean":1e101}` }),
      ("figures.mean", Sample { figures: `{"mean":"NaN"}` }),
    ]

    for (field, sample) in cases {
      reply = archive.store("v1", [sample])
      expect reply.status() == 400 and reply.text_at("field") == "windows[0].{field}"
    }

    expect archive.store("v1", []).status() == 400 and stored_count() == 0
  })
}

test "only a live key of the team's stores windows" {
  with_server(() => {
    team = start_team("ann")
    made = request_key(team, team.owner, password_of("ann"))
    expect Archive { team, pipeline: team.owner }.store("v1", [Sample {}]).status() == 401
    expect Archive { team, pipeline: start_archive("bo").pipeline }.store("v1", [Sample {}])
        .status()
      == 404

    archive = Archive { team, pipeline: with_key(made) }
    expect archive.store("v1", [Sample {}]).status() == 201
    expect team.owner.delete("{team.path}/keys/{made.text_at("id")}").status() == 204
    expect archive.store("v2", [Sample {}]).status() == 401
  })
}

test "only the team's owner deletes a window, which frees its time" {
  with_server(() => {
    (archive, stranger) = (start_archive("ann"), start_team("cy"))
    id = archive.store("v1", [Sample {}]).text_at("ids.0")
    path: Text = "{archive.team.path}/windows/{id}"
    expect archive.team.add_person("bo", :engineer).delete(path).status() == 403
    expect archive.pipeline.delete(path).status() == 401
    expect stranger.owner.delete("{stranger.path}/windows/{id}").status() == 404

    expect archive.team.owner.delete(path).status() == 204
    expect archive.team.owner.delete(path).status() == 404
    expect archive.store("v1", [Sample {}]).status() == 201
  })
}

test "no name may have a control character, or a space at either end, even beyond ASCII" {
  with_server(() => {
    archive = start_archive("ann")
    for at, (name, status) in [
      (`a\u0085b`, 400),
      (`a\u009bb`, 400),
      (`a\u00a0`, 400),
      (`\u3000a`, 400),
      (`a\u00a0b`, 201),
      ("größe", 201),
    ] {
      expect archive.store("v1", [Sample {}], service: name).status() == status
      expect archive.store(name, [Sample {}]).status() == status
      for sample in [
        Sample { metric: name },
        Sample { mix: "\{\"{name}\":100}" },
        Sample { minute: 10, figures: "\{\"{name}\":1}" },
      ] {
        expect archive.store("v{at}", [sample]).status() == status
      }
    }
  })
}
