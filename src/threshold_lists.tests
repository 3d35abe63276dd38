import tasks
import server/scenarios { Reply, anonymous, kill, start }
import ./helpers/archives {
  Archive, names_parameter, p99_threshold, p99_with, set_list, start_archive,
}
import ./helpers/people { sign_up }
import ./main { with_server }

with scenarios

fn Archive.thresholds(self, query: Str = "service=checkout") -> Reply {
  @team.owner.get("{@team.path}/thresholds?{query}")
}

fn different_thresholds(count: Size) -> List<Text> {
  List.filled_by(count, number => p99_threshold.replace("p99", "p{number}"))
}

const p99_in_full = `{"metric":"latency","figure":"p99","worse":"higher","allowed_change":null,"allowed_percent":10,"tolerated":0,"min_windows":1}`

test "thresholds read back in the order set, with their defaults, even after a crash" {
  with_server(() => {
    archive = start_archive("ann")
    expect archive.thresholds().body == `{"service":"checkout","thresholds":[]}`

    rps = `{"metric":"throughput","figure":"rps","worse":"lower","allowed_change":0.1,"allowed_percent":null,"tolerated":1000000,"min_windows":1000000}`
    expect set_list(archive, [rps, p99_threshold]).status() == 204
    kill()
    start([])
    expect archive.thresholds().json_at("thresholds") == "[{rps},{p99_in_full}]"
  })
}

test "a list replaces that service's alone, and an empty one clears it" {
  with_server(() => {
    (ours, theirs) = (start_archive("ann"), start_archive("bo"))
    expect set_list(theirs, [p99_threshold]).status() == 204
    expect set_list(ours, [p99_threshold], "Checkout").status() == 204
    for size in [100, 2, 0] {
      expect set_list(ours, different_thresholds(size).map(each => each[..])).status() == 204
      expect ours.thresholds().int_at("thresholds.size") == size
    }

    expect ours.thresholds("service=Checkout").json_at("thresholds") == "[{p99_in_full}]"
    expect theirs.thresholds().json_at("thresholds") == "[{p99_in_full}]"
  })
}

test "a bad list is refused, and changes nothing" {
  with_server(() => {
    archive = start_archive("ann")
    expect set_list(archive, [p99_threshold]).status() == 204
    lists: List<Text> = [
      `{"metric":"latency","figure":"p99","worse":"higher"}`,
      p99_threshold.replace("10", "null"),
      p99_threshold.replace("10", "1e101"),
      p99_threshold.replace("higher", "up"),
      p99_threshold.replace("p99", ""),
      p99_threshold.replace("latency", `latency\u00a0`),
      p99_with(`"allowed_change":-1`),
      p99_with(`"min_windows":0`),
      p99_with(`"min_windows":1000001`),
      p99_with(`"tolerated":-1`),
      p99_with(`"tolerated":1000001`),
      p99_with(`"tolerated":0.5`),
      p99_with(`"tolerate":1`),
      "{p99_threshold},{p99_threshold}",
      "{p99_threshold},{p99_with(`"tolerated":1`)}",
      different_thresholds(101).join(","),
    ]

    for list in lists { expect set_list(archive, [list]).status() == 400 }
    expect set_list(archive, [p99_threshold], "checkout ").status() == 400

    // Neither of these is taken for an empty list.
    for body in [`{"service":"checkout"}`, `{"service":"checkout","thresholds":null}`] {
      expect archive.team.owner.put("{archive.team.path}/thresholds", body).status() == 400
    }

    expect archive.thresholds().json_at("thresholds") == "[{p99_in_full}]"
    both_ways = [p99_threshold, p99_threshold.replace("higher", "lower")]
    expect set_list(archive, both_ways).status() == 204
  })
}

test "of several lists that are set at once, one is kept whole" {
  with_server(() => {
    archive = start_archive("ann")
    statuses = simulate(only: [], () => tasks.map_index(3, i => {
      set_list(archive, [different_thresholds(i + 1).join(",")]).status()
    }))

    expect statuses == [204, 204, 204]
    expect archive.thresholds().int_at("thresholds.size") is 1..=3
  })
}

test "a request for thresholds names a parameter that's missing, malformed or unknown" {
  with_server(() => {
    archive = start_archive("ann")
    for (query, name) in [
      ("", "service"),
      ("service=", "service"),
      ("service=a%00b", "service"),
      ("service=%ff", "service"),
      ("service=checkout&service=search", "service"),
      ("service=checkout&release=v2", "release"),
      ("servise=checkout", "servise"),
    ] {
      expect names_parameter(archive.thresholds(query), name)
    }
  })
}

test "only an owner sets thresholds and only the team's people read them, whatever is sent" {
  with_server(() => {
    archive = start_archive("ann")
    path: Text = "{archive.team.path}/thresholds"
    engineer = archive.team.add_person("bo", :engineer)
    expect engineer.get("{path}?service=checkout").status() == 200
    for body in [`{"service":"checkout","thresholds":[]}`, "nonsense"] {
      expect engineer.put(path, body).status() == 403
    }

    for (client, status) in [
      (copy archive.pipeline, 401),
      (anonymous(), 401),
      (sign_up("cy"), 404),
    ] {
      for query in ["service=checkout", "", "other=1"] {
        expect client.get("{path}?{query}").status() == status
      }

      expect client.put(path, `{"service":"checkout","thresholds":[]}`).status() == status
      expect client.put(path, "nonsense").status() == status
    }
  })
}
