// Courts enter how many qualified jurors they want in each upcoming week.
import error
import json { Json }
import sql { Row }
import time { Date }
import server/db { Page, Tx }
import server/http
import server/verbs { Verbs }
import ./access { Member, Scheduler }
import ./allocation { Headcount }
import ./api { Paging }
import ./calendar { Week }

pub fn add_routes(edit router: http.Router<Text>) {
  router.change("PUT /courts/:court/weeks/:week", set_headcount)
  router.change("DELETE /courts/:court/weeks/:week", withdraw)
  router.query("GET /courts/:court/weeks", list_weeks)
}

// About five years. It bounds the plans that are worked out for a court each night.
const max_weeks_ahead = 260

data Wanted is Json { headcount: Headcount }

fn set_headcount(scheduler: Scheduler, edit tx: Tx, week: Week, wanted: Wanted) {
  refuse_if_begun(week)
  if week.day_number() - calendar.today().day_number() > 7 * max_weeks_ahead {
    fail error.bad_request("the week is too far ahead", code: "too_far_ahead")
  }

  requests = access.requests_to_change(edit tx, scheduler)
  tx.execute("""
    insert into {requests} (week, headcount)
    values ({week}, {wanted.headcount})
    on conflict (court_id, week) do update set headcount = excluded.headcount
    """)
}

fn withdraw(scheduler: Scheduler, edit tx: Tx, week: Week) {
  refuse_if_begun(week)
  orders = access.orders(scheduler.court)
  if tx.one<Int>("select 1 from {orders} where week = {week} limit 1") is not none {
    fail error.conflict("the week has orders", code: "has_orders")
  }

  requests = access.requests_to_change(edit tx, scheduler)
  tx.must_change("delete from {requests} where week = {week}")
}

pub fn refuse_if_begun(week: Week) {
  if not calendar.is_upcoming(week) {
    fail error.conflict("the week has begun", code: "week_begun")
  }
}

data Request is Json, Row { week: Date, headcount: Int }
data Filter is http.Query { since: Date? = none }

// Without `since`, these are the upcoming weeks.
fn list_weeks(member: Member, edit tx: Tx, filter: Filter, paging: Paging) -> Page<Request> {
  all = access.requests(member.court)
  rows = if filter.since is some(first) {
    all.where("week >= {first}")
  } else {
    all.where("week > {calendar.today()}")
  }

  tx.page<Request>(rows, "week", paging.page())
}
