// Engineers filter, sort, count and page through their team's windows.
import error
import filters { Filter }
import json { Json }
import sql
import uuid { Uuid }
import server/db { Page, Tx }
import server/db_query { Query, column }
import server/http
import server/owned
import server/row
import server/verbs { Verbs }
import ./access { Engineer, Windows }
import ./parameters { Understood }
import ./window { Window }

pub fn add_routes(edit router: http.Router<Text>) {
  router.query("GET /teams/:team/windows", list_windows)
  router.query("GET /teams/:team/windows/count", count_windows)
  router.query("GET /teams/:team/windows/:id", show_window)
}

pub data Search is http.Query { filter: Text = "", sort: Text = "" }
pub type Paging = owned.Wanted<100>

pub Search is parameters.Listed {
  names = ["filter", "sort", "limit", "after"]
  refusal = "isn't a parameter of a search, which takes only filter, sort, limit and after"
}

// Returns the team's windows that pass both `rule` and the search's filter, in the search's order.
pub fn Search.query(
  self,
  _: Understood<Search>,
  engineer: Engineer,
  rule: Filter = filters.everything(),
) -> Query {
  filter = if @filter.is_blank() { filters.everything() } else { filters.parse(@filter) }
  sort = filters.parse_sort(if @sort.is_blank() { "starts_at" } else { @sort })
  windows = engineer.windows()
  db_query.build("windows", filter, sort, _ => describe(windows, rule))
}

fn describe(windows: sql.Rows<Windows>, rule: Filter) -> db_query.Table {
  db_query.table(
    windows,
    fields: [
      column("id", :uuid),
      column("service", :text),
      column("release", :text),
      column("metric", :text),
      column("kind", :text),
      column("starts_at", :time),
      column("ends_at", :time),
      column("length_seconds", :int),
      column("mix", :text),
      column("figures", :text),
    ],
    rule,
  )
}

fn list_windows(
  engineer: Engineer,
  edit tx: Tx,
  understood: Understood<Search>,
  search: Search,
  paging: Paging,
) -> Page<Window> {
  search.query(understood, engineer).page_in<Window>(edit tx, paging.page())
}

data Count is Json { count: Int }

fn count_windows(
  engineer: Engineer,
  edit tx: Tx,
  understood: Understood<Search>,
  search: Search,
) -> Count {
  Count { count: row.required(tx.one<Int>(search.query(understood, engineer).select_count())) }
}

fn show_window(engineer: Engineer, edit tx: Tx, id: Uuid) -> Window {
  error.found(tx.find<Window>(engineer.windows(), id))
}
