// A court's writes run one at a time. The rest wait here, where they hold no connection to the
// database, so a court whose rows another program has locked can't use up the other courts'.
import error
import tasks
import server/http
import server/slots
import ./access
import ./api

// How long a line stands still once a write has given up on a lock. During an import, Postgres can
// forget about other commits only when no serializable transaction is open. If one were always
// waiting, it would refuse every court's writes after about a thousand.
const rest = 4s

pub data ByCourt {}

// Every request comes here, so this covers any route that writes and has a `:court`.
pub ByCourt is http.Order<Text> {
  fn answer(self, edit arrived: http.Arrived<Text>, steps: http.OrderSteps<Text>) -> http.Response {
    arrived.require_path()
    route = arrived.require_route()
    line = line_for(edit arrived, route) else return arrived.run(steps, route)

    // A slow upload mustn't hold the turn. If it's too large, `run` refuses it.
    arrived.read_body(steps, api.largest_body) catch error.Error { status: 413, .. } {}

    // The wait ends at the request's time limit.
    slots.run_when_free(line, () => 1, forever, () => {
      arrived.run(steps, route) catch e {
        if e.cause is :slow { _ = tasks.sleep(rest) }
        fail e
      }
    }) else fail error.unavailable("the court's earlier writes are still waiting")
  }
}

// Whoever doesn't work for the court has a line of their own. So staff needn't wait behind its
// clerks, and an outsider can neither hold them up nor tell that they're waiting.
fn line_for(edit arrived: http.Arrived<Text>, route: http.Match) -> Text? {
  if not route.writes { return none }
  (_, given) = try arrived.values(route).first_where(((name, _)) => name == "court")
  court = try given.to_int()
  caller = try arrived.caller()
  if access.works_for(caller, court) { "court {court}" } else { "court {court}, account {caller}" }
}
