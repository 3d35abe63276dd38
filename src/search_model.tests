// Runs random searches on the server, and on the model in helpers/plain_search.tests.
import random
import server/scenarios
import ./helpers/archives { get, start_archive }
import ./helpers/pages { expect_pages }
import ./helpers/plain_list { report_on }
import ./helpers/plain_search { RandomSearch }
import ./helpers/random_windows { fill }
import ./main { with_server }

with scenarios

const minutes = 12

test "searches, counts and pages agree with a plain list of only the team's windows" (seed: u32) {
  set_time_limit(5m)
  with_server(() => {
    (ours, theirs) = (start_archive("ann"), start_archive("bo"))
    var rng = random.new(seed)
    kept = fill(ours, edit rng, 32, minutes)
    everyones = kept + fill(theirs, edit rng, 16, minutes)
    for _ in 0..15 {
      search = RandomSearch(edit rng, everyones)
      (filter, sort, found) = (search.filter(), search.sort(), search.find_in(kept))
      expect get(ours, "/windows/count", filter, sort).int_at("count") == found.size
      expect_pages(ours, "/windows", rng.between(4, 16), found, filter, sort)

      canaries = found.filter(window => window.kind == "canary")
      reports = canaries.map(canary => report_on(canary, kept))
      expect_pages(ours, "/comparisons", rng.between(2, 8), reports, filter, sort)
    }
  })
}
