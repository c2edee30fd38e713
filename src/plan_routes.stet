// Members read a week's plan, and download its sheet.
import csv
import server/db { Tx }
import server/http
import server/sheets
import server/verbs { Verbs }
import ./access { Member }
import ./calendar { Week }
import ./forecasts { Forecast }
import ./saved_plans

pub fn add_routes(edit router: http.Router<Text>) {
  // The largest court's plan takes half of the usual limit, which a slower machine could exceed.
  router.with(http.Options { cpu: 2s }, group => {
    group.query("GET /courts/:court/weeks/:week/plan", show)
    group.query("GET /courts/:court/weeks/:week/plan.csv", download)
  })
}

fn show(member: Member, edit tx: Tx, week: Week) -> Forecast {
  claim if succeeds {
    any saved_plans.current(_, whose, when) returned forecast {
      identical(whose, member.court) and when == week and identical(forecast, result)
    }
  }

  saved_plans.current(edit tx, member.court, week)
}

// Each row is an area. There's no row for the total, which a print shop might take for one.
fn download(member: Member, edit tx: Tx, week: Week) -> http.Response {
  mailing = saved_plans.current(edit tx, member.court, week).plan
  var sheet = csv.Writer.for_people(',')
  sheet.write_row(["week", "area", "name", "summonses", "week_status", "limit"])
  for code, line in mailing.areas {
    limit = mailing.limiting_areas.get(code)?.name else ""
    sheet.write_row(["{week}", code, line.name, "{line.summonses}", mailing.status.name, limit])
  }

  sheets.download("summonses-{week}.csv", sheet)
}
