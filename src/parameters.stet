// Refuses the query parameters that a route doesn't know. The library would ignore them, so a
// mistyped request would answer another question.
import error
import url
import server/http

// Lists all of the parameters that some routes take.
pub trait Listed {
  const names: [Str]

  // The refusal of any other, which follows its name.
  const refusal: error.Sentence
}

// Shows that the query string has only T's parameters. A handler takes this before it takes those,
// so that the refusal names the unknown parameter whatever else is wrong.
pub check Understood<T: Listed> {}

pub Understood<T: Listed> is http.Input {
  source = :request

  fn read(request: http.Request, _name: Str) -> Understood<T> {
    (_, query) = request.target().cut('?')
    for given in url.parse_query(query else "") {
      if T.names.has(given.name) { continue }
      fail error.with_field(error.bad_request(T.refusal), given.name)
    }

    Understood<T> {}
  }
}

// Returns none if the parameter is left out, and not if it's empty.
pub fn value(request: http.Request, name: Str) -> Text? {
  (_, query) = request.target().cut('?')
  given = url.parse_query_bytes(query else "", :ampersand).filter(each => each.name == name.bytes)
  if given.size > 1 {
    fail error.with_field(error.bad_request("must be given only once"), name)
  }

  error.check_field(name, (try given.first()).value.utf8(), "must be UTF-8")
}
