import tasks
import server/scenarios { Reply, anonymous }
import ./helpers/archives {
  Archive, Sample, ask, get, nine, rename, start_archive, summary, with_baselines, worst,
}
import ./main { with_server, with_settings }

with scenarios

const head_to_v2 = `{"service":"checkout","from":"HEAD","to":"v2"}`

// These start `minute` minutes after 09:00.
fn baseline(minute: Int, p99: Int = 200) -> Sample {
  Sample { minute: nine + minute, figures: "\{\"p99\":{p99}}" }
}

fn canary(minute: Int, p99: Int = 200) -> Sample {
  Sample { ..baseline(minute, p99), kind: :canary }
}

fn Archive.count(self, release: Str) -> Int {
  get(self, "/windows/count", "release = \"{release}\"").int_at("count")
}

fn Archive.all_windows(self) -> Text { get(self, "/windows").json_at("items") }

test "a renamed release's windows keep all but their release, and count toward its verdict" {
  with_server(() => {
    archive = with_baselines("ann", [baseline(0)])
    stored = archive.store("HEAD", [canary(10, p99: 205), canary(20, p99: 210)])
    paths: List<Text> = [0, 1].map(at => "/windows/{stored.text_at("ids.{at}")}")
    wanted = paths.map(path => get(archive, path).body.replace(`"HEAD"`, `"v2"`))
    expect summary(ask(archive)) == "inconclusive; inconclusive"

    reply = rename(archive, "HEAD", "v2")
    expect reply.status() == 200 and reply.body == `{"renamed":2}`
    expect paths.map(path => get(archive, path).body) == wanted
    expect archive.count("HEAD") == 0 and get(archive, "/windows/count").int_at("count") == 3
    expect summary(ask(archive)) == "pass; pass within 2"
    expect summary(ask(archive, "service=checkout&release=HEAD")) == "inconclusive; inconclusive"
    expect rename(archive, "HEAD", "v2").status() == 404
  })
}

test "renamed canaries join those that the release already has, and can fail it" {
  with_server(() => {
    archive = with_baselines("ann", [baseline(0)])
    breach = archive.store("HEAD", [canary(10, p99: 260)]).text_at("ids.0")
    _ = archive.store("v2", [canary(30, p99: 205)])
    expect summary(ask(archive)) == "pass; pass within 1"

    expect rename(archive, "HEAD", "v2").int_at("renamed") == 1
    reply = ask(archive)
    expect summary(reply) == "fail; fail within 1 breached 1" and worst(reply) == breach
  })
}

test "a baseline that's renamed into a canary's own release is no longer its baseline" {
  with_server(() => {
    archive = with_baselines("ann", [baseline(0)])
    _ = archive.store("HEAD", [baseline(10, p99: 300)])
    id = archive.store("v2", [canary(30, p99: 300)]).text_at("ids.0")
    before = get(archive, "/windows/{id}/comparison")
    expect before.text_at("baseline.release") == "HEAD"
      and before.int_at("differences.0.change") == 0

    expect rename(archive, "HEAD", "v2").status() == 200
    after = get(archive, "/windows/{id}/comparison")
    expect after.text_at("baseline.release") == "v1" and after.int_at("differences.0.change") == 100
  })
}

test "a rename takes every kind and metric, and leaves other services and teams alone" {
  with_server(() => {
    (ours, theirs) = (with_baselines("ann", [baseline(0)]), start_archive("bo"))
    _ = ours.store("HEAD", [canary(10), Sample { ..baseline(30), metric: "errors" }])
    id = ours.store("HEAD", [canary(10)], service: "search").text_at("ids.0")
    for release in ["HEAD", "v7"] { expect theirs.store(release, [canary(10)]).status() == 201 }
    before = (get(ours, "/windows/{id}").body, theirs.all_windows())

    expect rename(ours, "HEAD", "v2").int_at("renamed") == 2
    expect rename(ours, "v7", "v8").status() == 404
    expect (get(ours, "/windows/{id}").body, theirs.all_windows()) == before
  })
}

test "only the team's owner renames, and only with three good names" {
  with_server(() => {
    archive = with_baselines("ann", [baseline(0)])
    _ = archive.store("HEAD", [canary(10)])
    before = archive.all_windows()
    for (caller, status) in [
      (archive.team.add_person("bo", :engineer), 403),
      (copy archive.pipeline, 401),
      (anonymous(), 401),
      (start_archive("cy").team.owner, 404),
    ] {
      expect archive.send_rename(caller, head_to_v2).status() == status
    }

    var refused: List<(Text, Reply)> = [
      ("to", rename(archive, "HEAD", "HEAD")),
      ("to", rename(archive, "v7", "v7")),
    ]
    for name in ["", " v2", "v\n2", "v2\u{a0}", "v".repeat(201)] {
      refused.push(("service", rename(archive, "HEAD", "v2", service: name)))
      refused.push(("from", rename(archive, name, "v2")))
      refused.push(("to", rename(archive, "HEAD", name)))
    }

    for (field, without) in [
      ("service", `{"from":"HEAD","to":"v2"}`),
      ("from", `{"service":"checkout","to":"v2"}`),
      ("to", `{"service":"checkout","from":"HEAD"}`),
    ] {
      refused.push((field, archive.send_rename(archive.team.owner, without)))
    }

    for (field, reply) in refused {
      expect reply.status() == 400 and reply.text_at("field") == field
    }

    expect rename(archive, "HEAD", "v".repeat(70_000)).status() == 413
    expect archive.all_windows() == before
  })
}

test "the old name isn't remembered" {
  with_server(() => {
    archive = with_baselines("ann", [baseline(0)])
    _ = archive.store("HEAD", [canary(10)])
    expect rename(archive, "HEAD", "v2").status() == 200
    expect archive.store("HEAD", [canary(60)]).status() == 201
    expect archive.count("HEAD") == 1 and archive.count("v2") == 1
  })
}

test "a rename that would make two windows overlap is refused whole, until one is deleted" {
  with_server(() => {
    archive = with_baselines("ann", [baseline(0)])
    _ = archive.store("HEAD", [canary(10), canary(20), canary(30)])

    // These only touch them, or are of another metric.
    _ = archive.store("v2", [canary(0), canary(50), Sample { ..canary(20), metric: "errors" }])
    clash = archive.store("v2", [Sample { ..baseline(39), mix: `{"read":100}` }]).text_at("ids.0")
    before = archive.all_windows()
    reply = rename(archive, "HEAD", "v2")
    expect reply.status() == 409 and reply.text_at("error") == "overlap"
    expect archive.all_windows() == before

    expect archive.team.owner.delete("{archive.team.path}/windows/{clash}").status() == 204
    expect rename(archive, "HEAD", "v2").int_at("renamed") == 3
  })
}

test "a rename needs no room in the quota, and frees none" {
  with_settings(["MAX_WINDOWS_PER_TEAM=3"], () => {
    archive = with_baselines("ann", [baseline(0)])
    _ = archive.store("HEAD", [canary(10)])
    expect rename(archive, "HEAD", "v2").status() == 200
    expect archive.store("v2", [canary(20)]).status() == 201
    expect rename(archive, "v2", "v3").status() == 200
    expect archive.store("v3", [canary(30)]).text_at("error") == "too_many_windows"
  })
}

test "whatever fails, a release is renamed whole, and a retry doesn't rename it again" {
  set_time_limit(5m)
  with_server(() => {
    archive = with_baselines("ann", [baseline(0)])
    _ = archive.store("HEAD", [canary(10), baseline(20)])
    before = archive.all_windows()
    after = before.replace(`"HEAD"`, `"v2"`)
    owner = archive.team.owner.with_header("idempotency-key", "mend-1")
    first = simulate(() => archive.send_rename(owner, head_to_v2))
    now = archive.all_windows()
    expect now == after or (now == before and first.end is not :status(200))

    expect archive.send_rename(owner, head_to_v2).int_at("renamed") == 2
    expect archive.all_windows() == after
    expect archive.store("HEAD", [canary(60)]).status() == 201
    expect archive.send_rename(owner, head_to_v2).int_at("renamed") == 2
    expect archive.count("HEAD") == 1
  })
}

test "a batch that's retried under its key after a rename isn't stored twice" {
  with_server(() => {
    var archive = with_baselines("ann", [baseline(0)])
    archive.pipeline = archive.pipeline.with_header("idempotency-key", "run-17")
    first = archive.store("HEAD", [canary(10)])
    expect rename(archive, "HEAD", "v2").status() == 200
    expect archive.store("HEAD", [canary(10)]).body == first.body
    expect archive.count("HEAD") == 0 and archive.count("v2") == 1
  })
}

test "no reply shows a rename half done, and a batch is wholly before it or after it" {
  set_time_limit(5m)
  with_server(() => {
    archive = with_baselines("ann", [baseline(0)])
    _ = archive.store("HEAD", [canary(10), canary(20), baseline(30)])
    ((reply, stored), (verdict, page)) = simulate(
      only: [],
      () => tasks.all(
        () => tasks.all(
          () => rename(archive, "HEAD", "v2"),
          () => archive.store("HEAD", [canary(40), canary(50)]),
        ),
        () => tasks.all(() => ask(archive), () => get(archive, "/windows", `release = "v2"`)),
      ),
    )

    renamed = reply.int_at("renamed")
    expect stored.status() == 201 and renamed is 3 | 5
    expect archive.count("v2") == renamed and archive.count("HEAD") == 5 - renamed
    expect [0, renamed].has(page.int_at("items.size"))
    expect [0, renamed - 1].has(verdict.int_at("thresholds.0.within"))
  })
}

test "of two renames and a batch that would overlap, sent at once, one is accepted" {
  set_time_limit(5m)
  with_server(() => {
    archive = with_baselines("ann", [baseline(0)])
    for at in 0..2 {
      _ = archive.store("try{at}", [canary(10 + at), canary(100 * (at + 1))])
    }

    (renames, stored) = simulate(
      only: [],
      () => tasks.all(
        () => tasks.map_index(2, at => rename(archive, "try{at}", "v2").status()),
        () => archive.store("v2", [canary(12), canary(300)]).status(),
      ),
    )

    expect [([200, 409], 409), ([409, 200], 409), ([409, 409], 201)].any(
      allowed => renames == allowed.0 and stored == allowed.1
    )
    expect archive.count("v2") == 2
    for at, status in renames {
      expect archive.count("try{at}") == if status == 200 { 0 } else { 2 }
    }
  })
}
