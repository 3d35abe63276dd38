// Helpers that follow a search through all of its pages.
import json { Json }
import server/scenarios { Reply }
import ./archives { Archive, get }

data Listed is Json { items: List<json.RawJson>, next: Text? }

// Expects the pages to hold exactly `wanted`, `limit` at a time.
pub fn expect_pages<T: Json + Equal + Owned>(
  archive: Archive,
  path: Str,
  limit: Int,
  wanted: [T],
  filter: Str = "",
  sort: Str = "",
) {
  var after = "", left = wanted
  loop {
    reply = get(archive, path, filter, sort, "&limit={limit}&after={after}")
    expect reply.status() == 200
    page = json.decode<Listed>(reply.body)
    expect page.items.map(item => item.decode<T>()) == left.first_items(limit)
    left = left[page.items.size..]
    expect (page.next is none) == left.is_empty()
    after = page.next else break
  }
}
