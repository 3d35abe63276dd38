// Decides who waits for whom, so that one team's slow requests can't take all of the database's
// connections. A request that waits here holds none. Each copy of the server has its own turns.
//
//   This request                  Waits for
//   A read                        Its caller's other reads, once four are running
//   A verdict                     The same, and its team's other verdicts, once two are running
//   Any write                     One that has the same caller and idempotency key
//   A write to a team             That team's rename
//   A rename                      Its team's other writes, and the ending of its caller's sessions
//   A logout or a new password    Its caller's renames, in any team
import error
import server/http
import server/owned
import server/slots
import ./access
import ./body_limits
import ./renaming

// The server calls this for each request, to run its route.
pub data InTurns {}

pub InTurns is http.Order<Text> {
  fn answer(self, edit arrived: http.Arrived<Text>, steps: http.OrderSteps<Text>) -> http.Response {
    arrived.require_path()
    route = arrived.require_route()

    // Someone who isn't signed in takes no turn. `run` refuses them, unless the route is public.
    caller = arrived.caller() else return arrived.run(steps, route)
    if route.writes { return run_write(edit arrived, steps, route, caller) }
    run_read(caller, () => arrived.run(steps, route))
  }
}

// ## Reads

// A server has 16 connections, unless SQL_POOL says otherwise.
const max_reads_at_once = 4

// This leaves a request some of its 30 s.
const max_read_wait = 25s

fn run_read<R>(caller: Str, work: fn() -> R fails error.Error) -> R {
  slots.run_when_free(caller, () => max_reads_at_once, max_read_wait, work)
    else fail error.with_retry_after(
      error.new(429, "Too many of your searches are still running.", code: "busy"),
      5s,
    )
}

// A quarter of the connections are for long reads, such as verdicts, so those can't hold up a
// write. This keeps one team from taking them all, however many keys it has.
const max_verdicts_at_once = 2

// Waits for as long as the request may take.
pub fn run_verdict<R>(team: owned.Tenant, work: fn() -> R fails error.Error) -> R {
  slots.run_when_free("verdicts of {team.id}", () => max_verdicts_at_once, forever, work)
    else fail error.new(429, "Too many of your team's verdicts are still running.", code: "busy")
}

// ## Writes
// Every write is short but a rename, which can hold locks in the database for seconds: its team's,
// its caller's and its idempotency key's. Whatever needs one of those waits for it here instead.

// A write reads its body before it takes any turn, so that nobody waits for a slow upload. It takes
// its team's turn last, so that it never keeps one team waiting for another's rename.
fn run_write(
  edit arrived: http.Arrived<Text>,
  steps: http.OrderSteps<Text>,
  route: http.Match,
  caller: Str,
) -> http.Response {
  team = team_in_path(arrived, route)
  if team is some(id) {
    access.refuse_outsider(caller, id)
    wait_until_not_renaming(id)
  }

  arrived.read_body(steps, body_limits.largest)
  after_repeats(caller, idempotency_key(arrived), () => {
    id = team else return arrived.run(steps, route)
    if "{route.method} {arrived.pattern(route)}" == renaming.route {
      in_turn(:renames_by(caller), :shared, () => {
        in_turn(:writes_to(id), :alone, () => arrived.run(steps, route))
      })
    } else {
      in_turn(:writes_to(id), :shared, () => arrived.run(steps, route))
    }
  })
}

fn team_in_path(arrived: http.Arrived<Text>, route: http.Match) -> Text? {
  (_, id) = try arrived.values(route).first_where(((name, _)) => name == "team")
  Text(id)
}

// Waits for the team's turn, and gives it straight back. All teams' bodies share one allowance of
// memory, so the writes that queue behind a rename leave theirs unread until it has ended. Another
// rename may begin at once, so a write still needs the turn to run.
fn wait_until_not_renaming(team: Str) {
  in_turn(:writes_to(team), :shared, () => {})
}

// A route refuses a malformed one itself.
fn idempotency_key(arrived: http.Arrived<Text>) -> Text? {
  arrived.request().header("idempotency-key").map(key => Text(key)) catch _ { none }
}

// A write waits for any other that has its caller and its idempotency key, whatever their routes
// and teams.
fn after_repeats<R>(caller: Str, key: Text?, work: fn() -> R fails error.Error) -> R {
  given = key else return work()
  slots.run_when_free("repeats of {caller} under {given}", () => 1, forever, work)
    else fail error.new(429, "Another request with this key is still running.", code: "busy")
}

// Ending someone's sessions has to wait for their writes, including a rename. If it did that in the
// database, each later write of theirs or their keys' would wait too, in any team.
pub fn run_ending_sessions<R: Owned>(person: Str, work: fn() -> R fails error.Error) -> R {
  in_turn(:renames_by(person), :alone, work)
}

// ## Turns that are shared or taken alone

type Turn =
  | writes_to(Str)   // A team's writes share this, and its rename takes it alone.
  | renames_by(Str)  // A person's renames share this, and ending their sessions takes it alone.

type Hold = shared | alone

// server/slots has no such lock, but it can limit the total size of the calls that are running. So
// a turn has this many shares, and a call takes one or all of them. Any number would do that's more
// than the requests that a server runs at once.
const shares_in_a_turn = 1_000_000

// Waits for as long as the request may take.
fn in_turn<R>(turn: Turn, hold: Hold, work: fn() -> R fails error.Error) -> R {
  name: Text = match turn {
    :writes_to(team) => "writes to {team}"
    :renames_by(person) => "renames by {person}"
  }

  shares = match hold {
    :shared => 1
    :alone => shares_in_a_turn
  }

  slots.run_when_free_by_size(name, shares, shares_in_a_turn, forever, work)
    else fail error.new(429, "Your team is still renaming a release.", code: "busy")
}
