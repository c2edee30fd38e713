// Works out a week's plan from a court's rows, and serves it.
import csv
import error
import json { Json }
import server/db { Tx }
import server/http
import server/sheets
import server/verbs { Verbs }
import ./access { Court, Member }
import ./allocation { Headcount }
import ./areas
import ./calendar { Week }
import ./expectation { Yield }
import ./plan { Plan }
import ./shares { Pool }
import ./yields

pub fn add_routes(edit router: http.Router<Text>) {
  router.query("GET /courts/:court/weeks/:week/plan", show)
  router.query("GET /courts/:court/weeks/:week/plan.csv", download)
}

pub data Forecast is Json { week: Week, computed_at: Moment, plan: Plan }

fn work_out(edit tx: Tx, court: Court, week: Week, headcount: Headcount) -> Forecast {
  history = Map.of(yields.of_court(edit tx, court), returns => {
    (copy returns.area, Yield { qualified: returns.qualified, mailed: returns.mailed })
  })

  rows = tx.all<areas.Area>("select * from {access.areas(court)} order by code")
  by_code = Map.of(rows, area => {
    pool = Pool { population: area.population, addresses: area.eligible_addresses }
    (copy area.code, plan.Area { name: area.name, pool, yield: history.get(area.code) })
  })

  Forecast { week, computed_at: Clock.now(), plan: plan.make(by_code, headcount) }
}

// Fails with 404 if the week has no headcount.
fn current(edit tx: Tx, court: Court, week: Week) -> Forecast {
  headcount =
    tx.one<Headcount>("select headcount from {access.requests(court)} where week = {week}")
  work_out(edit tx, court, week, error.found(headcount))
}

fn show(member: Member, edit tx: Tx, week: Week) -> Forecast {
  current(edit tx, member.court, week)
}

// Each row is an area. There's no row for the total, which a print shop might take for one.
fn download(member: Member, edit tx: Tx, week: Week) -> http.Response {
  mailing = current(edit tx, member.court, week).plan
  var sheet = csv.Writer.for_people(',')
  sheet.write_row(["week", "area", "name", "summonses", "week_status", "limit"])
  for code, line in mailing.areas {
    limit = mailing.limiting_areas.get(code)?.name else ""
    sheet.write_row(["{week}", code, line.name, "{line.summonses}", mailing.status.name, limit])
  }

  sheets.download("summonses-{week}.csv", sheet)
}
