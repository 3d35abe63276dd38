// Engineers compare canary windows with their baselines. A pair is never stored, so it can't go
// stale when a nearer baseline arrives late.
import error
import filters
import sql
import uuid { Uuid }
import server/db { Page, Tx }
import server/db_query
import server/http
import server/verbs { Verbs }
import ./access { Engineer }
import ./baseline_query { baselines_of }
import ./pairing { Comparison }
import ./parameters { Understood }
import ./searching { Paging, Search }
import ./window { Kind, Window }

pub fn add_routes(edit router: http.Router<Text>) {
  router.query("GET /teams/:team/comparisons", list_comparisons)
  router.query("GET /teams/:team/windows/:id/comparison", show_comparison)
}

// The search picks the canaries. It has no say in their baselines.
fn list_comparisons(
  engineer: Engineer,
  edit tx: Tx,
  understood: Understood<Search>,
  search: Search,
  paging: Paging,
) -> Page<Comparison> {
  // Each canary on the page is reported, in its place, and is compared with what was found for it.
  claim if succeeds {
    any db_query.Query.page_in<Window>(_, _, _, _) returned page {
      any nearest_baselines(_, _, ids) returned candidates {
        ids == page.items.map(canary => canary.id)
          and result.next == page.next
          and result.items.size == page.items.size
          and every at, canary in page.items {
            identical(result.items[at], pairing.compare(canary, candidates))
          }
      }
    }
  }

  is_canary = filters.compare("kind", :equal, :text(Kind.canary.name))
  page = search.query(understood, engineer, is_canary).page_in<Window>(edit tx, paging.page())
  candidates = nearest_baselines(engineer, edit tx, page.items.map(canary => canary.id))
  Page { items: page.items.map(canary => pairing.compare(canary, candidates)), next: page.next }
}

fn show_comparison(engineer: Engineer, edit tx: Tx, id: Uuid) -> Comparison {
  claim if succeeds {
    any Tx.find<Window>(_, _, _) returned some(canary) {
      any nearest_baselines(_, _, ids) returned candidates {
        canary.kind == :canary
          and ids == [id]
          and identical(result, pairing.compare(canary, candidates))
      }
    }
  }

  canary = error.found(tx.find<Window>(engineer.windows(), id))
  if canary.kind != :canary {
    fail error.new(404, "Only a canary window has a comparison.", code: "not_a_canary")
  }

  pairing.compare(canary, nearest_baselines(engineer, edit tx, [id]))
}

// Returns each canary's nearest baseline, in no order.
fn nearest_baselines(engineer: Engineer, edit tx: Tx, canary_ids: [Uuid]) -> List<Window> {
  windows = engineer.windows()
  canaries: sql.Rows<Window> = "select * from {windows} where id = any({canary_ids}::uuid[])"
  tx.all<Window>("select distinct on (id) * from {baselines_of(canaries, windows)}")
}
