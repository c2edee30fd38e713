// How a court's writes wait for each other, and for another program that has locked its rows. They
// run one at a time, and a court that's waiting holds up no other. A write takes these steps:
//
// 1. Its body is read, up to the largest limit in api.stet, so that a slow upload holds up nobody.
// 2. It waits in its court's queue in this copy of the server, with no connection to the database.
// 3. In its transaction, a clerk's or a scheduler's waits for the court's writes in other copies.
// 4. A clerk's then locks the court's row.
//
// `ByCourt` takes the first two for every route. access.stet takes the others before it hands out
// a table to change. The two modules import each other, because only that one may name a table.
import error
import sql
import tasks
import server/db { Tx }
import server/http
import server/slots
import ./access { Court, Courts }
import ./api

// ## The queue

// How long a queue stands still once a write has given up on a lock. During an import, Postgres can
// forget about other commits only when no serializable transaction is open. If one were always
// waiting, it would refuse every court's writes after about a thousand.
const rest = 4s

pub data ByCourt {}

// Every request comes here, so this covers any route that writes and has a `:court`.
pub ByCourt is http.Order<Text> {
  fn answer(self, edit arrived: http.Arrived<Text>, steps: http.OrderSteps<Text>) -> http.Response {
    arrived.require_path()
    route = arrived.require_route()
    queue = queue_for(edit arrived, route) else return arrived.run(steps, route)

    // If the body is over its route's limit, `run` refuses it.
    arrived.read_body(steps, api.largest_body) catch error.Error { status: 413, .. } {}

    // The wait ends at the request's time limit.
    slots.run_when_free(queue, () => 1, forever, () => {
      arrived.run(steps, route) catch e {
        if e.cause is :slow { _ = tasks.sleep(rest) }
        fail e
      }
    }) else fail error.unavailable("the court's earlier writes are still waiting")
  }
}

// Whoever doesn't work for the court has a queue of their own. So staff needn't wait behind its
// clerks, and an outsider can neither hold them up nor tell that they're waiting.
fn queue_for(edit arrived: http.Arrived<Text>, route: http.Match) -> Text? {
  if not route.writes { return none }
  (_, given) = try arrived.values(route).first_where(((name, _)) => name == "court")
  court = try given.to_int()
  caller = try arrived.caller()
  if access.works_for(caller, court) { "court {court}" } else { "court {court}, account {caller}" }
}

// ## The locks

// Any wait after this one is for another program, so it's cut short, and the queue then rests.
pub fn for_other_copies(edit tx: Tx, court: Court) {
  tx.lock(court)
  tx.execute("set local lock_timeout = '1s'")
}

// A write of an area, a mailing or an order ends by changing its court's row. Locking that first
// keeps two clerks' batches from deadlocking.
pub fn for_courts_row(edit tx: Tx, court: Court, row: sql.Writable<Courts>) {
  for_other_copies(edit tx, court)
  tx.execute("select 1 from {row} for no key update")
}
