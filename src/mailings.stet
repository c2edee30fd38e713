// Clerks record past mailings, and how their summonses came back.
import error
import json { Json }
import sql { Row }
import server/db { Page, Tx }
import server/http
import server/verbs { Verbs }
import ./access { Clerk, Member }
import ./api { Paging }
import ./areas { Code }
import ./calendar { Week }
import ./shares { Count, max_people }

pub fn add_routes(edit router: http.Router<Text>) {
  // A court begins by loading years of history.
  router.with(http.Options { max_body: api.largest_body }, group => {
    group.change("POST /courts/:court/mailings", record)
  })

  router.change("DELETE /courts/:court/mailings/:area/:week", remove)
  router.query("GET /courts/:court/mailings", list)
}

// A `Count`, but never zero.
type Mailed = Int where 1 <= it <= max_people

data Mailing is Json, Row {
  area: Code,
  week: Week,
  mailed: Mailed,
  undeliverable: Count,
  disqualified: Count,
  excused: Count,
  qualified: Count,
}
  where undeliverable + disqualified + excused + qualified <= mailed,
    "has more returns than summonses"

data Batch is Json { mailings: List<Mailing> }

// Each replaces what was recorded for its area and week, since returns trickle in. If one is
// refused, none is saved.
fn record(clerk: Clerk, edit tx: Tx, batch: Batch) {
  mailings = access.mailings_to_change(edit tx, clerk)
  known = Set.of(tx.all<Text>("select code from {access.areas(clerk.court)}"))
  var seen = Set<(Text, Int)>()
  for i, mailing in batch.mailings {
    if not known.has(mailing.area) { fail bad_field(i, "area", "isn't one of the court's areas") }
    if calendar.is_upcoming(mailing.week) { fail bad_field(i, "week", "hasn't begun") }

    key = (copy mailing.area, Int(mailing.week.day_number()))
    if seen.has(key) { fail bad_field(i, "week", "is given twice for its area") }
    seen.add(key)
  }

  _ = tx.insert_all(mailings, batch.mailings, on_conflict: """
    (court_id, area, week) do update
    set mailed = excluded.mailed, undeliverable = excluded.undeliverable,
      disqualified = excluded.disqualified, excused = excluded.excused,
      qualified = excluded.qualified
    """)
}

fn bad_field(index: Int, name: Str, reason: error.Sentence) -> error.Error {
  error.with_field(error.bad_request(reason), "mailings[{index}].{name}")
}

fn remove(clerk: Clerk, edit tx: Tx, area: Code, week: Week) {
  mailings = access.mailings_to_change(edit tx, clerk)
  tx.must_change("delete from {mailings} where area = {area} and week = {week}")
}

data Filter is http.Query { area: Code? = none }

fn list(member: Member, edit tx: Tx, filter: Filter, paging: Paging) -> Page<Mailing> {
  var rows = access.mailings(member.court)
  if filter.area is some(area) { rows = rows.where("area = {area}") }
  tx.page<Mailing>(rows, "area, week", paging.page())
}
