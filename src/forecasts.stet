// Gathers a court's areas, yields and orders, and works out a week's plan from them.
import json { Json }
import sql { Row }
import server/db { Tx }
import ./access { Court }
import ./allocation { Headcount }
import ./areas
import ./calendar { Week }
import ./expectation { Yield }
import ./plan { Plan }
import ./progress { OrderLine, ReturnRate }
import ./yields

pub data Forecast { week: Week, computed_at: Moment, plan: Plan }
pub Forecast is Json { is_saved = true }

data AreaLine is Row { area: Text, line: OrderLine }

fn orders_by_area(edit tx: Tx, court: Court, week: Week) -> Map<Text, List<OrderLine>> {
  rows = tx.all<AreaLine>("""
    select area, closed as is_closed, summonses, qualified,
      undeliverable + disqualified + excused + qualified as returned
    from {access.order_lines(court)} join {access.orders(court)} using (week, number)
    where week = {week}
    """)

  var by_area = Map<Text, List<OrderLine>>()
  for row in rows { by_area.get_or_insert(row.area, []).push(row.line) }
  by_area
}

fn to_plan(area: areas.Area, totals: yields.Totals?, orders: [OrderLine]) -> plan.Area {
  rate =
    totals.map(all => ReturnRate { mailed: all.mailed, returned: all.mailed - all.not_returned })
  plan.Area {
    name: area.name,
    population: area.population,
    addresses: area.eligible_addresses,
    yield: totals.map(all => Yield { qualified: all.qualified, mailed: all.mailed }),
    orders: progress.tally(orders, rate else ReturnRate {}),
  }
}

pub fn work_out(edit tx: Tx, court: Court, week: Week, headcount: Headcount) -> Forecast {
  claim if succeeds { result.week == week and result.plan.headcount == headcount }

  history = Map.of(yields.of_court(edit tx, court), totals => (copy totals.area, copy totals))
  orders = orders_by_area(edit tx, court, week)
  rows = tx.all<areas.Area>("select * from {access.areas(court)} order by code")
  by_code = Map.of(rows, area => {
    (copy area.code, to_plan(area, history.get(area.code), orders.get(area.code) else []))
  })

  Forecast { week, computed_at: Clock.now(), plan: plan.make(by_code, headcount) }
}
