// Pipelines and engineers ask whether a release passes its service's thresholds.
import error
import format { Flat }
import json { AsText, Json }
import sql { Row }
import time
import uuid { Uuid }
import server/db
import server/http
import server/verbs { Verbs }
import ./access { Asker }
import ./comparing
import ./judging { Counts, Status, Tally }
import ./names { Name }
import ./pairing
import ./parameters { Understood }
import ./threshold { Threshold }
import ./traffic { Mix }
import ./turns
import ./window { Figures, Kind, Window }

pub fn add_routes(edit router: http.Router<Text>) {
  // A release may have millions of canaries. An hour is as long as the library lets a read take.
  router.with(http.Options { caller_kinds: ["_", "key"], time_limit: 1h }, group => {
    group.read("GET /teams/:team/verdict", show_verdict)
  })
}

data Question { service: Name, release: Name, since: Moment? }

Question is parameters.Listed {
  names = ["service", "release", "since"]
  refusal = "isn't a parameter of a verdict, which takes only service, release and since"
}

// It isn't an http.Query, because the test in two worlds would then try every combination of team,
// service and release, and never finish.
Question is http.Input {
  source = :request

  fn read(request: http.Request, _name: Str) -> Question {
    (service, release) = (name_in(request, "service"), name_in(request, "release"))
    text = parameters.value(request, "since") else return Question { service, release, since: none }
    since =
      error.check_field("since", time.parse(text), "must be a time, such as 2027-01-07T09:00:00Z")
    Question { service, release, since }
  }
}

fn name_in(request: http.Request, parameter: Str) -> Name {
  text = error.check_field(parameter, parameters.value(request, parameter), "is needed")
  error.check_field(
    parameter,
    Name.of(text),
    "must have 1 to 200 bytes, with no control characters and no space at either end",
  )
}

data Judged { threshold: Flat<Threshold>, status: Status, counts: Flat<Counts>, worst: Uuid? }
Judged is Json { writes_null = true }

data Verdict is Json { service: Name, release: Name, verdict: Status, thresholds: List<Judged> }

pub fn show_verdict(asker: Asker, _: Understood<Question>, question: Question) -> Verdict {
  tallies = turns.run_verdict(asker.team, () => {
    tally_canaries(asker, question) catch error.Error(refusal) {
      // The statement gets 404 if the asker left, or got another role, while it waited for its
      // turn.
      if refusal.status != 404 { fail refusal }
      tally_canaries(asker.admit_again(), question)
    }
  })

  // They may also have left while it ran.
  _ = asker.admit_again()
  answer(question, tallies)
}

fn answer(question: Question, tallies: [Tally]) -> Verdict {
  // No threshold is left out, and each is sent with the status that its own counts call for.
  claim result.thresholds.size == tallies.size
  claim every at, tally in tallies {
    identical(result.thresholds[at].threshold.value, tally.threshold)
      and result.thresholds[at].counts.value == tally.counts
      and result.thresholds[at].status == judging.status(tally.threshold, tally.counts)
  }

  claim result.verdict == judging.verdict(result.thresholds.map(each => each.status))

  thresholds = tallies.map(judged)
  verdict = judging.verdict(thresholds.map(each => each.status))
  Verdict { service: question.service, release: question.release, verdict, thresholds }
}

fn judged(tally: Tally) -> Judged {
  Judged {
    threshold: Flat(tally.threshold),
    status: judging.status(tally.threshold, tally.counts),
    counts: Flat(tally.counts),
    worst: tally.worst?.canary,
  }
}

// Only a batch of windows is in memory at a time.
fn tally_canaries(asker: Asker, question: Question) -> List<Tally> {
  var tallies = List<Tally>(), latest_baseline = List<Window>()
  db.each_batch<Evidence>(evidence(asker, question), batch => {
    for row in take batch {
      if row.thresholds is some(list) {
        tallies = list.value.map(each => Tally(each))
        continue
      }

      found = row.into_window() else panic("a row that has no thresholds has a window")
      match found.kind {
        :baseline => latest_baseline = [found]
        :canary => {
          comparison = pairing.compare(found, latest_baseline)
          for edit tally in tallies { tally.add(comparison) }
        }
      }
    }
  })

  tallies
}

// A row has either the thresholds, or all of a window's columns.
data Evidence is Row {
  thresholds: AsText<List<Threshold>>?,
  id: Uuid?,
  service: Text?,
  release: Text?,
  metric: Text?,
  kind: Kind?,
  starts_at: Moment?,
  ends_at: Moment?,
  length_seconds: Int?,
  mix: AsText<Mix>?,
  figures: AsText<Figures>?,
}

fn Evidence.into_window(take self) -> Window? {
  Window {
    id: try @id,
    service: try take @service,
    release: try take @release,
    metric: try take @metric,
    kind: try @kind,
    starts_at: try @starts_at,
    ends_at: try @ends_at,
    length_seconds: try @length_seconds,
    mix: try take @mix,
    figures: try take @figures,
  }
}

// It's one statement, so that it all comes from one moment. The thresholds are first. Then windows
// that are alike come together, with a canary placed by its start and a baseline by its end. So if
// a canary has a baseline, that's the latest one to have come before it.
fn evidence(asker: Asker, question: Question) -> sql.Statement<Evidence> {
  list = asker.threshold_lists().where("service = {question.service}")
  canaries: sql.Rows<Window> = """
    select * from {asker.windows()}
    where kind = 'canary' and service = {question.service} and release = {question.release}
      and starts_at >= {question.since else Moment.epoch()}
      and metric = any(array(
        select json_array_elements(threshold_list.thresholds::json) ->> 'metric' from {list}))
    """
  """
    select threshold_list.thresholds, found.*
    from {list} full join (
      select * from {canaries}
      union all select * from {comparing.baselines_of(canaries, asker.windows())}) found on false
    order by metric nulls first, length_seconds, mix,
      case kind when 'canary' then starts_at else ends_at end, kind
    """
}
