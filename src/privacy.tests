// Whatever Ann's team is sent has to be the same, byte for byte, with or without the windows of
// Bo's team. That goes for refusals as much as for answers.
import json
import random
import server/scenarios { Reply }
import server/two_worlds
import ./helpers/archives {
  Archive, Sample, ask, get, p99_threshold, rename, set_list, start_archive,
}
import ./helpers/choices { pick }
import ./helpers/pages { all_pages }
import ./helpers/people { grant, password_of }
import ./helpers/plain_list { Kept }
import ./helpers/plain_search { RandomSearch }
import ./helpers/random_windows { fill, random_batch, send, with_ids }
import ./main { with_server, with_settings }

with scenarios

fn with_quota(windows: Int, scene: fn()) {
  with_settings(["MAX_WINDOWS_PER_TEAM={windows}"], scene)
}

// After the scene, this finds each route by itself, including any that's added later. It tries
// every id and word of the scene in each, so keep the scene short.
test "no route, refusal or reply to a store tells an outsider that a team has windows" {
  set_time_limit(15m)
  two_worlds.run(
    scene => with_quota(3, scene),
    worlds => {
      (ours, theirs) = (start_archive("ann"), start_archive("bo"))
      outsiders = [copy ours.team.owner, copy ours.pipeline]
      pair = [Sample {}, Sample { minute: 20, kind: :canary }]
      _ = worlds.secretly(
        theirs.team.owner,
        outsiders,
        () => theirs.with_retry_key("1").store("v1", pair),
      )

      // Their first window would be this canary's baseline.
      expect ours.with_retry_key("1").store("v2", [Sample { minute: 10, kind: :canary }]).status()
        == 201

      // If their windows counted, this overlap would be at position 0, and the next store would
      // fail.
      expect ours.store("v1", pair + [Sample { minute: 25 }]).text_at("error") == "overlap"
      expect ours.store("v1", [Sample { minute: 20 }]).status() == 201
      expect ours.store("v3", pair).text_at("error") == "too_many_windows"

      // two_worlds can't make up arguments for these.
      for outsider in outsiders {
        _ = outsider.delete("{ours.team.path}/people/nobody")
        _ = outsider.put("{ours.team.path}/people/nobody", grant(:engineer, password_of("ann")))
        _ = outsider.post("{ours.team.path}/invitations", grant(:engineer, password_of("ann")))
        _ = outsider.post(
          "/password",
          "password=a-wrong-password&new_password=a-better-password",
          :form,
        )
      }
    },
  )
}

// Returns all of the reply but its date.
fn whole(reply: Reply) -> Text {
  headers = reply.header_text.lines().filter(line => not line.starts_with("date: "))
  "{reply.status()}\n{headers.join("\n")}\n{reply.body}"
}

fn Archive.remove(self, id: Str) -> Reply { @team.owner.delete("{@team.path}/windows/{id}") }

// Returns the count, and every page of both lists.
fn search_replies(archive: Archive, search: RandomSearch) -> List<Text> {
  var replies: List<Text> = [whole(get(archive, "/windows/count", search.filter()))]
  for path in ["/windows", "/comparisons"] {
    replies.append(all_pages(archive, path, search.filter(), search.sort(), limit: 8).map(whole))
  }

  replies
}

// Sends the same requests whenever it's given the same arguments, and leaves our windows as they
// were. The requests are about our windows and `hidden` alike.
fn random_replies(ours: Archive, kept: [Kept], hidden: [Kept], seed: u32) -> List<Text> {
  var rng = random.stream(seed, 1), replies = List<Text>()
  for _ in 0..4 {
    replies.append(search_replies(ours, RandomSearch(edit rng, kept + hidden)))

    target = pick(edit rng, hidden)
    for id in [copy target.id, pick(edit rng, kept).id] {
      replies.push(whole(get(ours, "/windows/{id}")))
      replies.push(whole(get(ours, "/windows/{id}/comparison")))
    }

    release = target.release.percent_encode()
    replies.push(whole(ask(ours, "service={target.service}&release={release}")))
    replies.push(whole(ours.team.owner.get("{ours.team.path}/thresholds?service={target.service}")))
    replies.push(whole(ours.remove(target.id)))
    replies.push(whole(rename(ours, target.release, "spare", target.service)))
    replies.push(whole(rename(ours, "spare", target.release, target.service)))
    for batch in [List.filled(1, target), random_batch(edit rng, rng.below(4) + 1, minutes)] {
      reply = send(ours, batch, edit rng)
      var text = whole(reply)

      // New ids are random. The test in two worlds compares those.
      if reply.status() == 201 {
        for new in with_ids(batch, reply) {
          text = text.replace(new.id, "an id")
          expect ours.remove(new.id).status() == 204
        }
      }

      replies.push(text)
    }
  }

  replies
}

const minutes = 6

test "random requests get the same replies once another team's data has gone" (seed: u32) {
  set_time_limit(5m)
  with_quota(18, () => {
    (ours, theirs) = (start_archive("ann"), start_archive("bo"))
    var rng = random.new(seed)
    (kept, hidden) = (fill(ours, edit rng, 16, minutes), fill(theirs, edit rng, 16, minutes))
    on_mean = p99_threshold.replace("p99", "mean")
    expect set_list(ours, [on_mean]).status() == 204
    for service in ["checkout", "Checkout"] {
      expect set_list(theirs, [on_mean.replace("higher", "lower")], service).status() == 204
    }

    before = random_replies(ours, kept, hidden, seed)
    for each in hidden { expect theirs.remove(each.id).status() == 204 }
    for service in ["checkout", "Checkout"] { expect set_list(theirs, [], service).status() == 204 }
    expect random_replies(ours, kept, hidden, seed) == before
  })
}

// A cursor holds its window's sort keys. If they're too long, the server looks that window up.
test "another team's cursor doesn't tell whether its window still exists" {
  with_server(() => {
    (ours, theirs) = (start_archive("ann"), start_archive("bo"))
    figures = json.encode(Map.of(["a", "b", "c", "d", "e", "f"], letter => (letter.repeat(200), 1)))
    samples = [0, 10].map(minute => Sample { minute, kind: :canary, figures })
    expect ours.store("v1", samples).status() == 201 and theirs.store("v1", samples).status() == 201

    page = get(theirs, "/windows", sort: "figures", more: "&limit=1")
    expect page.text_at("next").size < figures.size
    more: Text = "&after={page.text_at("next")}"
    paths = ["/windows", "/comparisons"]
    before = paths.map(path => whole(get(ours, path, sort: "figures", more: more)))
    expect theirs.remove(page.text_at("items.0.id")).status() == 204
    expect paths.map(path => whole(get(ours, path, sort: "figures", more: more))) == before
  })
}
