// The parameters of a request for a verdict.
import error
import json
import time
import server/http
import ./names { LooseName }
import ./parameters

pub data Question { service: LooseName, release: LooseName, since: Moment? }

pub Question is parameters.Listed {
  names = ["service", "release", "since"]
  refusal = "isn't a parameter of a verdict, which takes only service, release and since"
}

// It isn't an http.Query, because the test in two worlds would then try every combination of team,
// service and release, and never finish.
pub Question is http.Input {
  source = :request

  fn read(request: http.Request, _name: Str) -> Question {
    (service, release) = (name_in(request, "service"), name_in(request, "release"))
    text = parameters.value(request, "since") else return Question { service, release, since: none }
    since =
      error.check_field("since", time.parse(text), "must be a time, such as 2027-01-07T09:00:00Z")
    Question { service, release, since }
  }
}

fn name_in(request: http.Request, parameter: Str) -> LooseName {
  text = error.check_field(parameter, parameters.value(request, parameter), "is needed")

  // Unlike `LooseName.of`, a decoder says why it refused, in the type's own words.
  json.decode<LooseName>(json.quote(text)) catch e {
    fail error.with_field(error.new_with_cause(400, e.reason_as_sentence(), :invalid), parameter)
  }
}
