// Has each person's reads take turns, so that their slow searches can't hold all of the database's
// connections. Writes are left alone, since each is short, and none should wait for a slow upload.
import error
import server/http
import server/slots

// A server has 16 connections, unless SQL_POOL says otherwise.
const max_at_once = 4

// This leaves a request some of its 30 s.
const max_wait = 25s

pub data InTurns {}

pub InTurns is http.Order<Text> {
  fn answer(self, edit arrived: http.Arrived<Text>, steps: http.OrderSteps<Text>) -> http.Response {
    arrived.require_path()
    route = arrived.require_route()
    if route.writes { return arrived.run(steps, route) }

    // `run` refuses a stranger.
    person = arrived.caller() else return arrived.run(steps, route)
    slots.run_when_free(person, () => max_at_once, max_wait, () => arrived.run(steps, route))
      else fail error.with_retry_after(
        error.new(429, "Too many of your searches are still running.", code: "busy"),
        5s,
      )
  }
}
