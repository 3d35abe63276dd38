// Pipelines and engineers ask whether a release passes its service's thresholds.
import error
import format { Flat }
import json { Json }
import uuid { Uuid }
import server/http
import server/verbs { Verbs }
import ./access { Asker }
import ./evidence { tally_canaries }
import ./judging { Counts, Status, Tally }
import ./names { LooseName }
import ./parameters { Understood }
import ./question { Question }
import ./threshold { Threshold }
import ./turns

pub fn add_routes(edit router: http.Router<Text>) {
  // A release may have millions of canaries. An hour is as long as the library lets a read take.
  router.with(http.Options { caller_kinds: ["_", "key"], time_limit: 1h }, group => {
    group.read("GET /teams/:team/verdict", show_verdict)
  })
}

data Judged { threshold: Flat<Threshold>, status: Status, counts: Flat<Counts>, worst: Uuid? }
Judged is Json { writes_null = true }

data Verdict is Json {
  service: LooseName,
  release: LooseName,
  verdict: Status,
  thresholds: List<Judged>,
}

pub fn show_verdict(asker: Asker, _: Understood<Question>, question: Question) -> Verdict {
  tallies = turns.run_verdict(asker.team, () => {
    tally_canaries(asker, question) catch error.Error(refusal) {
      // The statement gets 404 if the asker left, or got another role, while it waited for its
      // turn.
      if refusal.status != 404 { fail refusal }
      tally_canaries(asker.admit_again(), question)
    }
  })

  // They may also have left while it ran.
  _ = asker.admit_again()
  answer(question, tallies)
}

fn answer(question: Question, tallies: [Tally]) -> Verdict {
  // No threshold is left out, and each is sent with the status that its own counts call for.
  claim result.thresholds.size == tallies.size
  claim every at, tally in tallies {
    identical(result.thresholds[at].threshold.value, tally.threshold)
      and result.thresholds[at].counts.value == tally.counts
      and result.thresholds[at].status == judging.status(tally.threshold, tally.counts)
  }

  claim result.verdict == judging.verdict(result.thresholds.map(each => each.status))

  thresholds = tallies.map(judged)
  verdict = judging.verdict(thresholds.map(each => each.status))
  Verdict { service: question.service, release: question.release, verdict, thresholds }
}

fn judged(tally: Tally) -> Judged {
  Judged {
    threshold: Flat(tally.threshold),
    status: judging.status(tally.threshold, tally.counts),
    counts: Flat(tally.counts),
    worst: tally.worst?.canary,
  }
}
