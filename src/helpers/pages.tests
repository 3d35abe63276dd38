// Helpers that follow a search through all of its pages.
import json { Json }
import server/scenarios { Reply }
import ./archives { Archive, get }

data Page is Json { items: List<json.RawJson>, next: Text? }

// Returns each page's reply, up to the first that has no `next`.
pub fn all_pages(
  archive: Archive,
  path: Str,
  filter: Str = "",
  sort: Str = "",
  limit: Int? = none,
) -> List<Reply> {
  limit_parameter: Text = if limit is some(most) { "&limit={most}" } else { "" }
  var replies = List<Reply>(), after = ""
  loop {
    reply = get(archive, path, filter, sort, "{limit_parameter}&after={after}")
    expect reply.status() == 200
    replies.push(reply)
    after = json.decode<Page>(reply.body).next else break
  }

  replies
}

pub fn items_in<T: Json + Owned>(page: Reply) -> List<T> {
  json.decode<Page>(page.body).items.map(item => item.decode<T>())
}

// Expects the pages to hold exactly `wanted`, `limit` at a time.
pub fn expect_pages<T: Json + Equal + Owned>(
  archive: Archive,
  path: Str,
  limit: Int,
  wanted: [T],
  filter: Str = "",
  sort: Str = "",
) {
  pages = all_pages(archive, path, filter, sort, limit)
  var left = wanted
  for at, page in pages {
    items = items_in<T>(page)
    expect items == left.first_items(limit)
    left = left[items.size..]
    expect (at == pages.size - 1) == left.is_empty()
  }
}
