// Helpers that store a team's windows, read them, and ask for verdicts on them.
import json
import time
import server/scenarios { Reply, TestClient }
import ../window { Kind }
import ./people { TestTeam, new_pipeline, start_team }

// A team that has a pipeline.
pub data Archive { team: TestTeam, pipeline: TestClient }

pub fn start_archive(name: Str) -> Archive {
  team = start_team(name)
  Archive { pipeline: new_pipeline(team), team }
}

// Returns one team as each of its two owners has it, with a key that they made.
pub fn ann_and_bob() -> (Archive, Archive) {
  ann = start_archive("ann")
  team = TestTeam { path: ann.team.path, owner: ann.team.add_person("bob", :owner) }
  (ann, Archive { pipeline: new_pipeline(team), team })
}

pub fn Archive.with_retry_key(self, key: Str) -> Archive {
  Archive { team: @team, pipeline: @pipeline.with_header("idempotency-key", key) }
}

// ## Writing windows

// A window for a test to send, which starts `minute` minutes into 2027.
pub data Sample {
  minute: Int = 0,
  minutes: Int = 10,
  kind: Kind = :baseline,
  metric: Text = "latency",
  mix: Text = `{"read":80,"write":20}`,
  figures: Text = `{"mean":100}`,
}

// 2027-01-07T09:00:00Z, as a Sample's minute.
pub const nine = 6 * 1_440 + 540

fn Sample.json(self) -> Text {
  start = (time.parse("2027-01-01T00:00:00Z") else panic("that's a time")) + 1m * @minute
  """
    \{"metric":"{@metric}","kind":"{@kind}","starts_at":"{start}","length_seconds":{@minutes * 60},
    "mix":{@mix},"figures":{@figures}}
    """
}

pub fn batch_json(service: Str, release: Str, samples: [Sample]) -> Text {
  windows = samples.map(sample => sample.json()).join(",")
  "\{\"service\":\"{service}\",\"release\":\"{release}\",\"windows\":[{windows}]}"
}

pub fn Archive.store(self, release: Str, samples: [Sample], service: Str = "checkout") -> Reply {
  @pipeline.post("{@team.path}/windows", batch_json(service, release, samples))
}

pub fn rename(archive: Archive, from: Str, to: Str, service: Str = "checkout") -> Reply {
  body = json.object().put("service", service).put("from", from).put("to", to).finish()
  archive.send_rename(archive.team.owner, body)
}

pub fn Archive.send_rename(self, caller: TestClient, body: Str) -> Reply {
  caller.post("{@team.path}/releases/rename", body)
}

// ## Reading windows

// Sends a GET as the team's owner, to a path inside the team.
pub fn get(archive: Archive, path: Str, filter: Str = "", sort: Str = "", more: Str = "") -> Reply {
  query: Text = "filter={filter.percent_encode()}&sort={sort.percent_encode()}{more}"
  archive.team.owner.get("{archive.team.path}{path}?{query}")
}

pub fn names_parameter(reply: Reply, name: Str) -> Bool {
  reply.status() == 400 and reply.text_at("message").starts_with("{name}: ")
}

// ## Thresholds and verdicts

pub const p99_threshold =
  `{"metric":"latency","figure":"p99","worse":"higher","allowed_percent":10}`

// Returns the p99 threshold with more fields, such as `"tolerated":1`.
pub fn p99_with(fields: Str) -> Text { p99_threshold.replace("}", ",{fields}}") }

pub fn set_list(archive: Archive, thresholds: [Str], service: Str = "checkout") -> Reply {
  archive.team.owner.put(
    "{archive.team.path}/thresholds",
    "\{\"service\":\"{service}\",\"thresholds\":[{thresholds.join(",")}]}",
  )
}

// Starts a team that has these baselines of v1, and these thresholds.
pub fn with_baselines(
  name: Str,
  baselines: [Sample],
  thresholds: [Str] = [p99_threshold],
) -> Archive {
  archive = start_archive(name)
  expect archive.store("v1", baselines).status() == 201
  expect set_list(archive, thresholds).status() == 204
  archive
}

// Asks as the team's pipeline.
pub fn ask(archive: Archive, query: Str = "service=checkout&release=v2") -> Reply {
  archive.pipeline.get("{archive.team.path}/verdict?{query}")
}

// Describes a verdict and each of its thresholds, leaving out the counts that are 0.
pub fn summary(reply: Reply) -> Text {
  expect reply.status() == 200
  var text = reply.text_at("verdict")
  for at in 0..reply.int_at("thresholds.size") {
    text.add("; {reply.text_at("thresholds.{at}.status")}")
    for name in ["within", "breached", "unpaired", "missing"] {
      count = reply.int_at("thresholds.{at}.{name}")
      if count != 0 { text.add(" {name} {count}") }
    }
  }

  text
}

pub fn worst(reply: Reply) -> Text { reply.text_at("thresholds.0.worst") }
