// Has each person's reads take turns, so that their slow searches can't hold all of the database's
// connections. Writes only wait for renames, since every other write is short, and none should
// wait for a slow upload.
import error
import server/http
import server/owned
import server/slots
import ./access

// A server has 16 connections, unless SQL_POOL says otherwise.
const max_at_once = 4

// This leaves a request some of its 30 s.
const max_wait = 25s

// A quarter of the connections are for long reads, such as verdicts, so those can't hold up a
// write. This keeps one team from taking them all, however many keys it has.
const max_verdicts_at_once = 2

// Waits for as long as the request may take.
pub fn run_verdict<R>(team: owned.Tenant, work: fn() -> R fails error.Error) -> R {
  slots.run_when_free("verdicts of {team.id}", () => max_verdicts_at_once, forever, work)
    else fail error.new(429, "Too many of your team's verdicts are still running.", code: "busy")
}

pub data InTurns { max_body: Size }

pub InTurns is http.Order<Text> {
  fn answer(self, edit arrived: http.Arrived<Text>, steps: http.OrderSteps<Text>) -> http.Response {
    arrived.require_path()
    route = arrived.require_route()
    if route.writes { return @run_write(edit arrived, steps, route) }

    // `run` refuses a stranger.
    person = arrived.caller() else return arrived.run(steps, route)
    slots.run_when_free(person, () => max_at_once, max_wait, () => arrived.run(steps, route))
      else fail error.with_retry_after(
        error.new(429, "Too many of your searches are still running.", code: "busy"),
        5s,
      )
  }
}

// ## Writes
// A large rename holds locks for seconds: its team's, its caller's and its idempotency key's.
// Whatever needs one of those waits for it here, since in the database it would hold a connection.
// A write takes its team's turn last, so that it never keeps one team waiting for another's rename.

fn InTurns.run_write(
  self,
  edit arrived: http.Arrived<Text>,
  steps: http.OrderSteps<Text>,
  route: http.Match,
) -> http.Response {
  caller = arrived.caller() else return arrived.run(steps, route)
  (_, in_path) = arrived.values(route).first_where(((name, _)) => name == "team") else {
    arrived.read_body(steps, @max_body)
    return after_repeats(caller, idempotency_key(arrived), () => arrived.run(steps, route))
  }

  team = Text(in_path)
  access.refuse_outsider(caller, team)

  // Until it's read, a body takes none of the memory that all teams' bodies share.
  between_renames(team, () => {})
  arrived.read_body(steps, @max_body)
  after_repeats(caller, idempotency_key(arrived), () => {
    if arrived.pattern(route) == "/teams/:team/releases/rename" {
      as_rename(caller, team, () => arrived.run(steps, route))
    } else {
      between_renames(team, () => arrived.run(steps, route))
    }
  })
}

// A route refuses a malformed one itself.
fn idempotency_key(arrived: http.Arrived<Text>) -> Text? {
  arrived.request().header("idempotency-key").map(key => Text(key)) catch _ { none }
}

// A request waits for any other that has its caller and its idempotency key, whatever their routes
// and teams. So it does that before it takes a team's turn or a connection.
fn after_repeats<R>(caller: Str, key: Text?, work: fn() -> R fails error.Error) -> R {
  given = key else return work()
  slots.run_when_free("repeats of {caller} under {given}", () => 1, forever, work)
    else fail error.new(429, "Another request with this key is still running.", code: "busy")
}

fn as_rename<R: Owned>(person: Str, team: Str, work: fn() -> R fails error.Error) -> R {
  together("renames by {person}", () => alone("renames of {team}", work))
}

fn between_renames<R: Owned>(team: Str, work: fn() -> R fails error.Error) -> R {
  together("renames of {team}", work)
}

// It's for ending someone's sessions, which has to wait for their writes. In the database, each
// later write of theirs or their keys' would then wait too, in any team.
pub fn between_renames_by<R: Owned>(person: Str, work: fn() -> R fails error.Error) -> R {
  alone("renames by {person}", work)
}

// Any number of calls for one name run `together`, but none while one runs `alone`.
fn together<R>(name: Str, work: fn() -> R fails error.Error) -> R { with_share(name, 1, work) }
fn alone<R>(name: Str, work: fn() -> R fails error.Error) -> R { with_share(name, whole, work) }

const whole = 1_000_000

// Waits for as long as the request may take.
fn with_share<R>(name: Str, share: Size, work: fn() -> R fails error.Error) -> R {
  slots.run_when_free_by_size(name, share, whole, forever, work)
    else fail error.new(429, "Your team is still renaming a release.", code: "busy")
}
