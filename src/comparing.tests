import server/scenarios { Reply }
import ./helpers/archives { Archive, Sample, get, start_archive }
import ./main { with_server }

with scenarios

fn comparison_of(archive: Archive, stored: Reply) -> Reply {
  get(archive, "/windows/{stored.text_at("ids.0")}/comparison")
}

test "a canary is compared with its baseline, however the mix was written" {
  with_server(() => {
    archive = start_archive("ann")
    baseline = archive.store("v1", [Sample { minute: 0 }])
    mix = `{"write":20.0,"admin":0,"read":80}`
    canary =
      archive.store("v2", [Sample { minute: 10, kind: :canary, mix, figures: `{"mean":125}` }])

    reply = comparison_of(archive, canary)
    expect reply.text_at("status") == "paired"
    expect reply.text_at("canary.id") == canary.text_at("ids.0")
    expect reply.text_at("baseline.id") == baseline.text_at("ids.0")
    expect reply.json_at("differences")
      == `[{"figure":"mean","baseline":100,"canary":125,"change":25,"percent":25}]`
    expect get(archive, "/comparisons").json_at("items") == "[{reply.body}]"
    expect comparison_of(archive, baseline).text_at("error") == "not_a_canary"
  })
}

test "a canary is unpaired until a window like it arrives, and then follows the nearest" {
  with_server(() => {
    archive = start_archive("ann")
    canary = archive.store("v2", [Sample { minute: 100, kind: :canary }])

    // Each of these would be the nearest, if it didn't differ in one way.
    unlike = [
      start_archive("bo").store("v1", [Sample { minute: 90 }]),
      archive.store("v1", [Sample { minute: 90 }], service: "search"),
      archive.store("v2", [Sample { minute: 90 }]),
      archive.store("v3", [Sample { minute: 90, mix: `{"read":80.01,"write":19.99}` }]),
      archive.store("v4", [Sample { minute: 90, minutes: 9 }]),
      archive.store("v5", [Sample { minute: 90, metric: "errors" }]),
      archive.store("v6", [Sample { minute: 90, kind: :canary }]),
      archive.store("v7", [Sample { minute: 91 }]),
    ]

    expect unlike.all(reply => reply.status() == 201)
    reply = comparison_of(archive, canary)
    expect reply.text_at("status") == "unpaired"
    expect reply.json_at("baseline") == "null" and reply.json_at("differences") == "[]"

    for (release, minute, winner) in [
      ("b", 20, "b"),
      ("a", 50, "a"),
      ("z", 30, "a"),
      ("Z", 50, "a"),
      ("c", 50, "c"),
    ] {
      expect archive.store(release, [Sample { minute }]).status() == 201
      expect comparison_of(archive, canary).text_at("baseline.release") == winner
    }
  })
}

test "a search picks and orders the canaries, and doesn't limit their baselines" {
  with_server(() => {
    archive = start_archive("ann")
    _ = archive.store("v1", [Sample { minute: 0 }])
    _ = archive.store("v2", [Sample { minute: 10, kind: :canary }, Sample { minute: 20 }])
    _ = archive.store("v3", [Sample { minute: 30, kind: :canary }])
    _ = archive.store("v4", [Sample { minute: 40, kind: :canary }])

    (filter, sort) = (`release in ("v2", "v3") and starts_at > 2027-01-01`, "-release")
    first = get(archive, "/comparisons", filter, sort, "&limit=1")
    second = get(archive, "/comparisons", filter, sort, "&limit=1&after={first.text_at("next")}")
    expect first.text_at("items.0.baseline.release") == "v2"
    expect second.text_at("items.0.baseline.release") == "v1" and not second.contains("v3")
    expect get(archive, "/comparisons", `kind = "baseline"`).int_at("items.size") == 0
  })
}

test "a canary only shares the search for a baseline with an earlier one that's just like it" {
  with_server(() => {
    archive = start_archive("ann")
    _ = archive.store("v1", [Sample { minute: 0 }])
    _ = archive.store("v2", [Sample { minute: 10 }, Sample { minute: 60, kind: :canary }])

    // Each differs from v2's canary in one way, and its baseline ended before that one started.
    for (service, sample) in [
      ("search", Sample {}),
      ("checkout", Sample { metric: "errors" }),
      ("checkout", Sample { minute: 10, minutes: 9 }),
      ("checkout", Sample { minute: 20, mix: `{"read":100}` }),
    ] {
      canary = Sample { ..sample, minute: sample.minute + 70, kind: :canary }
      expect archive.store("v0", [sample], service).status() == 201
      expect archive.store("v2", [canary], service).status() == 201
    }

    // The first differs in its release, and the second is just like it.
    _ = archive.store("v3", [100, 110].map(minute => Sample { minute, kind: :canary }))

    page = get(archive, "/comparisons", sort: "-starts_at")
    expect List.filled_by(7, at => page.text_at("items.{at}.baseline.release"))
      == ["v2", "v2", "v0", "v0", "v0", "v0", "v1"]
  })
}
