// Has each person's reads take turns, so that their slow searches can't hold all of the database's
// connections. Writes only wait for their team's renames, since every other write is short, and
// none should wait for a slow upload.
import error
import server/http
import server/owned
import server/slots
import ./access

// A server has 16 connections, unless SQL_POOL says otherwise.
const max_at_once = 4

// This leaves a request some of its 30 s.
const max_wait = 25s

// A quarter of the connections are for long reads, such as verdicts, so those can't hold up a
// write. This keeps one team from taking them all, however many keys it has.
const max_verdicts_at_once = 2

// Waits for as long as the request may take.
pub fn run_verdict<R>(team: owned.Tenant, work: fn() -> R fails error.Error) -> R {
  slots.run_when_free("verdicts of {team.id}", () => max_verdicts_at_once, forever, work)
    else fail error.new(429, "Too many of your team's verdicts are still running.", code: "busy")
}

pub data InTurns { max_body: Size }

pub InTurns is http.Order<Text> {
  fn answer(self, edit arrived: http.Arrived<Text>, steps: http.OrderSteps<Text>) -> http.Response {
    arrived.require_path()
    route = arrived.require_route()
    if route.writes { return @run_write(edit arrived, steps, route) }

    // `run` refuses a stranger.
    person = arrived.caller() else return arrived.run(steps, route)
    slots.run_when_free(person, () => max_at_once, max_wait, () => arrived.run(steps, route))
      else fail error.with_retry_after(
        error.new(429, "Too many of your searches are still running.", code: "busy"),
        5s,
      )
  }
}

// A large rename keeps its team locked for seconds. The team's other writes wait for it here, since
// in the database each would hold a connection.
fn InTurns.run_write(
  self,
  edit arrived: http.Arrived<Text>,
  steps: http.OrderSteps<Text>,
  route: http.Match,
) -> http.Response {
  caller = arrived.caller() else return arrived.run(steps, route)
  (_, in_path) = arrived.values(route).first_where(((name, _)) => name == "team") else {
    arrived.read_body(steps, @max_body)
    return after_repeats(caller, idempotency_key(arrived), () => arrived.run(steps, route))
  }

  team = Text(in_path)
  access.refuse_outsider(caller, team)
  is_rename = arrived.pattern(route) == "/teams/:team/releases/rename"
  arrived.read_body(steps, @max_body)
  after_repeats(caller, idempotency_key(arrived), () => {
    if is_rename {
      return between_renames(team, () => arrived.run(steps, route))
    }

    between_renames(team, () => {})
    arrived.run(steps, route)
  })
}

// A route refuses a malformed one itself.
fn idempotency_key(arrived: http.Arrived<Text>) -> Text? {
  arrived.request().header("idempotency-key").map(key => Text(key)) catch _ { none }
}

// A request waits for any other that has its caller and its idempotency key, whatever their routes
// and teams. So it does that before it takes a team's turn or a connection.
fn after_repeats<R>(caller: Str, key: Text?, work: fn() -> R fails error.Error) -> R {
  given = key else return work()
  slots.run_when_free("repeats of {caller} under {given}", () => 1, forever, work)
    else fail error.new(429, "Another request with this key is still running.", code: "busy")
}

// Waits for as long as the request may take.
fn between_renames<R>(team: Str, work: fn() -> R fails error.Error) -> R {
  slots.run_when_free("renames of {team}", () => 1, forever, work)
    else fail error.new(429, "Your team is still renaming a release.", code: "busy")
}
