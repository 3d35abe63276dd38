// Whatever Ann's team is sent has to be the same, byte for byte, with or without the windows of
// Bo's team. That goes for refusals as much as for answers.
import server/scenarios
import server/two_worlds
import ./main { with_settings }
import ./storing { Archive, Sample, start_archive }

with scenarios

fn with_quota(windows: Int, scene: fn()) {
  with_settings(["MAX_WINDOWS_PER_TEAM={windows}"], scene)
}

fn Archive.with_retry_key(self, key: Str) -> Archive {
  Archive { team: @team, pipeline: @pipeline.with_header("idempotency-key", key) }
}

// After the scene, this finds each route by itself, including any that's added later. It tries
// every id and word of the scene in each, so keep the scene short.
test "no route, refusal or reply to a store tells an outsider that a team has windows" {
  set_time_limit(15m)
  two_worlds.run(
    scene => with_quota(3, scene),
    worlds => {
      (ours, theirs) = (start_archive("ann"), start_archive("bo"))
      outsiders = [copy ours.team.owner, copy ours.pipeline]
      pair = [Sample {}, Sample { minute: 20, kind: :canary }]
      _ = worlds.secretly(
        theirs.team.owner,
        outsiders,
        () => theirs.with_retry_key("1").store("v1", pair),
      )

      // Their first window would be this canary's baseline.
      expect ours.with_retry_key("1").store("v2", [Sample { minute: 10, kind: :canary }]).status()
        == 201

      // If their windows counted, this overlap would be at position 0, and the next store would
      // fail.
      expect ours.store("v1", pair + [Sample { minute: 25 }]).text_at("error") == "overlap"
      expect ours.store("v1", [Sample { minute: 20 }]).status() == 201
      expect ours.store("v3", pair).text_at("error") == "too_many_windows"

      // two_worlds can't make up arguments for these.
      for outsider in outsiders {
        _ = outsider.delete("{ours.team.path}/people/nobody")
        _ = outsider.post(
          "/password",
          "password=a-wrong-password&new_password=a-better-password",
          :form,
        )
      }
    },
  )
}
