import server/access_test { Customer }
import server/scenarios
import server/test_db
import ./helpers/archives { Archive, Sample, ask, get, p99_with, rename, set_list, start_archive }
import ./helpers/pages { all_pages }
import ./helpers/people { password_of, sign_up }
import ./main { with_server }

with scenarios

fn baseline_and_canaries(archive: Archive, service: Str) {
  _ = archive.store("v1", [Sample { figures: `{"mean":100,"p99":200}` }], service)
  _ = archive.store(
    "v2",
    [Sample { minute: 10, kind: :canary }, Sample { minute: 20, kind: :canary }],
    service,
  )
}

fn set_up_team(name: Str) -> Customer {
  archive = start_archive(name)
  team = archive.team
  engineer = team.add_person("{name}-engineer", :engineer)
  _ = team.set_role("{name}-engineer", :engineer)
  _ = sign_up("{name}-spare").post(
    "/password",
    "password={password_of("{name}-spare")}&new_password=a-better-password",
    :form,
  )
  baseline_and_canaries(archive, "{name}-service")

  _ = archive.store("HEAD", [Sample { minute: 30, kind: :canary }], "{name}-service")
  expect rename(archive, "HEAD", "v3", "{name}-service").status() == 200

  canary_id = get(archive, "/comparisons").text_at("items.0.canary.id")
  _ = get(archive, "/windows/{canary_id}/comparison")
  in_full = p99_with(`"allowed_change":5,"tolerated":1,"min_windows":2`).replace("higher", "lower")
  _ = set_list(archive, [in_full.replace("p99", "{name}-figure")], "{name}-service")
  _ = team.owner.get("{team.path}/thresholds?service={name}-service")
  _ = ask(archive, "service={name}-service&release=v2&since=2027-01-01T00:00:00Z")
  for path in ["/windows", "/comparisons", "/people"] {
    next = team.owner.get("{team.path}{path}?limit=1").text_at("next")
    _ = team.owner.get("{team.path}{path}?after={next}")
  }

  Customer {
    people: [copy team.owner, copy engineer, copy archive.pipeline],
    never_changes: [
      ([copy engineer], "select * from metric_window"),
      ([copy engineer, copy archive.pipeline], "select * from threshold_list"),
    ],
    refused: [
      (engineer, "POST PUT DELETE /teams/:team/*"),
      (copy archive.pipeline, "GET PUT DELETE /teams/* except /teams/:team/verdict"),
    ],
  }
}

// This finds each route by itself, including any that's added later.
test "each route keeps teams apart, and keeps each role to its own work" {
  set_time_limit(10m)

  // An invitation is meant to work for whoever has its code.
  access_test.run(
    with_server,
    set_up_team,
    [:shared_input("POST /invitations/accept", "code")],
    read_rows: test_db.rows,
  )
}

// This isn't left to access_test's `leavers`, since that has the owner try every write first, and
// one of those removes the leaver too soon.
test "an owner who is removed reads nothing more, and their key stores nothing more" {
  with_server(() => {
    archive = start_archive("ann")
    team = archive.team
    baseline_and_canaries(archive, "checkout")
    id = get(archive, "/comparisons").text_at("items.0.canary.id")
    paths: List<Text> = [
      "windows",
      "windows/count",
      "windows/{id}",
      "windows/{id}/comparison",
      "comparisons",
      "thresholds?service=checkout",
      "verdict?service=checkout&release=v2",
      "people",
      "keys",
    ]
    for path in paths { expect team.owner.get("{team.path}/{path}").status() == 200 }

    expect team.add_person("bo", :owner).delete(team.path_of("ann")).status() == 204
    for path in paths { expect team.owner.get("{team.path}/{path}").status() == 404 }
    expect archive.store("v3", [Sample {}]).status() == 401
  })
}

// Returns every page of each kind of search, cursors and all.
fn all_replies(archive: Archive) -> List<Text> {
  var bodies = List<Text>()
  for filter in ["", `service = "checkout"`, `not release = "v2"`, `service = "theirs"`] {
    bodies.push(get(archive, "/windows/count", filter).body)
    for path in ["/windows", "/comparisons"] {
      pages = all_pages(archive, path, filter, "-release,starts_at", limit: 1)
      bodies.append(pages.map(page => copy page.body))
    }
  }

  bodies
}

test "searches, counts and pages are the same, byte for byte, once another team has windows" {
  with_server(() => {
    ours = start_archive("ann")
    baseline_and_canaries(ours, "checkout")
    before = all_replies(ours)

    theirs = start_archive("bo")
    baseline_and_canaries(theirs, "theirs")
    baseline_and_canaries(theirs, "checkout")

    // This one would be the nearest baseline of our second canary.
    expect theirs.store("v1", [Sample { minute: 10 }]).status() == 201
    expect all_replies(ours) == before
  })
}
