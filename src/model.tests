// Runs random stores, deletes and renames by two teams on the server, and on the plain list in
// helpers/plain_list.tests.
import json
import random { Rng }
import server/scenarios
import ./helpers/archives { Archive, get, rename, start_archive }
import ./helpers/choices { mostly_first, pick }
import ./helpers/pages { expect_pages }
import ./helpers/plain_list { Kept, Report, first_clash, report_on }
import ./helpers/random_windows { fill, random_batch, releases, send, services, with_ids }
import ./main { with_settings }

with scenarios

const quota = 25

fn try_rename(archive: Archive, edit kept: List<Kept>, edit rng: Rng) {
  service = mostly_first(edit rng, services)
  (from, to) = (pick(edit rng, releases), pick(edit rng, releases))
  reply = rename(archive, from, to, service)
  count = kept.count(each => each.service == service and each.release == from)
  renamed = kept.map(each => {
    is_moved = each.service == service and each.release == from
    Kept { ..each, release: if is_moved { to } else { each.release } }
  })

  if from == to {
    expect reply.status() == 400
  } else if count == 0 {
    expect reply.status() == 404
  } else if first_clash(renamed, []) is not none {
    expect reply.status() == 409 and reply.text_at("error") == "overlap"
  } else {
    expect reply.int_at("renamed") == count
    kept = renamed
  }
}

fn take_step(archive: Archive, edit kept: List<Kept>, edit rng: Rng) {
  if not kept.is_empty() and rng.below(6) == 0 {
    gone = kept.remove(rng.below(kept.size))
    expect archive.team.owner.delete("{archive.team.path}/windows/{gone.id}").status() == 204
    return
  }

  batch = random_batch(edit rng, rng.below(3) + 1, minutes: 8)
  reply = send(archive, batch, edit rng)
  if first_clash(batch, kept) is some(at) {
    expect reply.status() == 409 and reply.text_at("message").starts_with("windows[{at}] ")
  } else if kept.size + batch.size > quota {
    expect reply.status() == 409 and reply.text_at("error") == "too_many_windows"
  } else {
    kept.append(with_ids(batch, reply))
  }
}

fn check_lists(archive: Archive, kept: [Kept], limit: Int) -> List<Report> {
  by_time = kept.sorted_by(each => (each.starts_at, each.id[..]))
  reports = by_time.filter(each => each.kind == "canary").map(canary => report_on(canary, kept))
  expect get(archive, "/windows/count").int_at("count") == kept.size
  expect_pages(archive, "/windows", 100, by_time)
  expect_pages(archive, "/comparisons", limit, reports)
  reports
}

// On a page, another canary's baseline could stand in for one that the database missed.
fn check_each_alone(archive: Archive, reports: [Report]) {
  for report in reports {
    reply = get(archive, "/windows/{report.canary.id}/comparison")
    expect json.decode<Report>(reply.body) == report
  }
}

test "each team's archive agrees with a plain list of only its own windows" (seed: u32) {
  set_time_limit(5m)
  with_settings(["MAX_WINDOWS_PER_TEAM={quota}"], () => {
    archives = [start_archive("ann"), start_archive("bo")]
    var lists = [List<Kept>(), List<Kept>()], rng = random.new(seed)
    for step in 1..=60 {
      team = rng.below(2)
      take_step(archives[team], edit lists[team], edit rng)
      if step % 4 == 0 { try_rename(archives[team], edit lists[team], edit rng) }
      if step % 20 != 0 { continue }
      for each_team in 0..2 {
        reports = check_lists(archives[each_team], lists[each_team], limit: rng.between(2, 8))
        if step == 60 { check_each_alone(archives[each_team], reports) }
      }
    }
  })
}

test "a crowded archive's comparisons agree with the plain list, over several full pages" {
  set_time_limit(5m)
  with_settings([], () => {
    (ours, theirs) = (start_archive("ann"), start_archive("bo"))
    var rng = random.new(1)
    _ = fill(theirs, edit rng, 200, minutes: 100)
    reports = check_lists(ours, fill(ours, edit rng, 550, minutes: 100), limit: 100)
    check_each_alone(ours, reports)

    // The windows have to be varied enough for that to show something.
    gaps = reports.filter_map(report => report.canary.starts_at - (try report.baseline).ends_at)
    expect reports.size > 200 and 100 < gaps.size < reports.size
    expect gaps.has(0us) and gaps.has(1us)
  })
}
