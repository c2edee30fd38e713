// Clerks order a week's plan for mailing, and then record its returns or cancel it.
import csv
import error
import json { Json }
import maps
import sql { Row }
import server/db { Page, Tx }
import server/http { Created }
import server/sheets
import server/verbs { Verbs }
import ./access { Clerk, Court, Member }
import ./api { Paging }
import ./areas
import ./calendar { Week }
import ./headcounts
import ./plan { Plan }
import ./saved_plans
import ./shares { Count }

pub fn add_routes(edit router: http.Router<Text>) {
  // Ordering works out a plan, and the largest court's orders have 1,000 lines each.
  router.with(http.Options { cpu: 2s }, group => {
    group.change_then("POST /courts/:court/weeks/:week/orders", place, show_placed)
    group.query("GET /courts/:court/weeks/:week/orders", list)
  })

  router.with(http.Options { max_body: api.largest_body }, group => {
    group.change("PUT /courts/:court/weeks/:week/orders/:number/returns", record_returns)
  })

  router.query("GET /courts/:court/weeks/:week/orders/:number/sheet.csv", download)
  router.change("DELETE /courts/:court/weeks/:week/orders/:number", cancel)
}

// An order's summonses to one area, and how they've come back.
data Line is Json, Row {
  summonses: Count,
  undeliverable: Count = 0,
  disqualified: Count = 0,
  excused: Count = 0,
  qualified: Count = 0,
}

fn Line.returned(self) -> Int { @undeliverable + @disqualified + @excused + @qualified }

data LineRow is Row { week: Week, number: Int, area: Text, line: Line }
data OrderRow is Row { week: Week, number: Int, closed: Bool }

// The areas are by code.
type Order { number: Int, closed: Bool, total: Int, areas: Map<Text, Line> }
  claim @total == maps.sum(@areas, line => line.summonses)

Order is Json

fn with_lines(edit tx: Tx, court: Court, order: OrderRow) -> Order {
  rows = tx.all<LineRow>("""
    select * from {access.order_lines(court)}
    where week = {order.week} and number = {order.number} order by area
    """)
  lines = Map.of(rows, row => (copy row.area, row.line))
  total = Int(maps.sum(lines, line => line.summonses))
  Order { number: order.number, closed: order.closed, total, areas: lines }
}

fn find(edit tx: Tx, court: Court, week: Week, number: Int) -> Order? {
  order = try tx.one<OrderRow>(
    "select * from {access.orders(court)} where week = {week} and number = {number}"
  )
  with_lines(edit tx, court, order)
}

// How many summonses the print shop packs together.
type Bundle = Int where 1 <= it <= 1_000

// `total` is that of the plan that the clerk has seen, before it's rounded up to bundles.
data NewOrder is Json { total: Int, bundle: Bundle = 1 }
data Placed is Json { week: Week, number: Int }

// The plan is read in the transaction that orders it. So of two clerks who saw the same need, the
// second finds that it has been met.
fn place(clerk: Clerk, edit tx: Tx, week: Week, new: NewOrder) -> http.Noted<db.NoNote, Placed> {
  // An order is saved only if it's the week's current plan in the bundles that were asked for, and
  // that plan has the total that was seen.
  claim if succeeds {
    Tx.insert_all<access.OrderLines, sql.OneOwner, LineRow> called
  }

  claim before Tx.insert_all<access.OrderLines, sql.OneOwner, LineRow>(_, _, items, _) {
    any saved_plans.current(_, whose, when) returned forecast {
      identical(whose, clerk.court)
        and when == week
        and forecast.plan.total == new.total
        and (new.bundle > 1 or items.sum(row => row.line.summonses) == new.total)
        and has_each_area_once(items, forecast.plan)
        and every row in items { row.week == week and is_from(row, forecast.plan, new.bundle) }
    }
  }

  headcounts.refuse_if_begun(week)
  (orders, lines) = access.orders_to_change(edit tx, clerk)
  top_up = saved_plans.current(edit tx, clerk.court, week).plan
  if top_up.total != new.total {
    fail error.conflict("that isn't the plan's total", code: "plan_changed")
  }

  if top_up.total == 0 {
    fail error.conflict("the plan has nothing to mail", code: "nothing_to_mail")
  }

  last = tx.one<Int>("select number from {access.last_orders(clerk.court)} where week = {week}")
  number = (last else 0) + 1
  tx.insert(orders, OrderRow { week, number, closed: false })
  _ = tx.insert_all(lines, lines_to_mail(top_up, new.bundle, week, number))
  http.Noted { note: (), reply: Placed { week, number } }
}

// Whether each area that the plan sends anything has one row, and no other has any.
spec fn has_each_area_once(rows: [LineRow], top_up: Plan) -> Bool {
  every code, line in top_up.areas {
    rows.count(row => row.area == code) == if line.summonses > 0 { 1 } else { 0 }
  }
}

// Whether the row has its area's summonses in the plan, rounded up as far as its addresses allow.
spec fn is_from(row: LineRow, top_up: Plan, bundle: Bundle) -> Bool {
  sent = row.line.summonses
  line = top_up.areas.get(row.area) else return false

  sent == min(line.summonses.ceil_div(bundle) * bundle, line.eligible_addresses - line.ordered)
    // The court gets every summons that it needs, pays for no spare bundle, and mails nobody twice.
    and 0 < line.summonses <= sent < line.summonses + bundle
    and line.ordered + sent <= line.eligible_addresses
}

fn lines_to_mail(top_up: Plan, bundle: Bundle, week: Week, number: Int) -> List<LineRow> {
  claim every row in result {
    row.week == week and row.number == number and is_from(row, top_up, bundle)
  }

  claim has_each_area_once(result, top_up)
  claim bundle > 1 or result.sum(row => row.line.summonses) == top_up.total

  var rows = List<LineRow>()
  for i in 0..top_up.areas.size {
    invariant bundle > 1
      or rows.sum(row => row.line.summonses)
        == top_up.areas.values()[..i].sum(line => line.summonses)
    invariant every code, line in top_up.areas {
      is_done = top_up.areas.position(code) is some(at) and at < i
      rows.count(row => row.area == code) == if is_done and line.summonses > 0 { 1 } else { 0 }
    }

    (code, line) = (top_up.areas.key_at(i), top_up.areas.value_at(i))
    if line.summonses > 0 {
      // An area that runs out of addresses is left with a part bundle.
      summonses = min(line.summonses.round_up(bundle), line.eligible_addresses - line.ordered)
      rows.push(LineRow { week, number, area: code, line: Line { summonses } })
    }
  }

  rows
}

// A retry under the same idempotency key is sent this again, unless the order has been canceled.
fn show_placed(clerk: Clerk, edit tx: Tx, placed: Placed) -> Created<Order>? {
  Created(try find(edit tx, clerk.court, placed.week, placed.number))
}

fn list(member: Member, edit tx: Tx, week: Week, paging: Paging) -> Page<Order> {
  _ = error.found(tx.one<Int>("select 1 from {access.requests(member.court)} where week = {week}"))
  rows = access.orders(member.court).where("week = {week}")
  page = tx.page<OrderRow>(rows, "number", paging.page())
  Page { items: page.items.map(order => with_lines(edit tx, member.court, order)), next: page.next }
}

fn download(member: Member, edit tx: Tx, week: Week, number: Int) -> http.Response {
  order = error.found(find(edit tx, member.court, week, number))
  known = tx.all<areas.Area>("select * from {access.areas(member.court)}")
  names = Map.of(known, area => (copy area.code, copy area.name))

  var sheet = csv.Writer.for_people(',')
  sheet.write_row(["week", "order", "area", "name", "summonses"])
  for code, line in order.areas {
    name = names.get(code) else panic("an area that's in an order can't be removed")
    sheet.write_row(["{week}", "{number}", code, name, "{line.summonses}"])
  }

  sheets.download("summonses-{week}-order-{number}.csv", sheet)
}

data AreaReturns is Json {
  undeliverable: Count,
  disqualified: Count,
  excused: Count,
  qualified: Count,
}

data NewReturns is Json { closed: Bool, areas: Map<Text, AreaReturns> }

spec fn Line.returns(self) -> AreaReturns {
  AreaReturns {
    undeliverable: @undeliverable,
    disqualified: @disqualified,
    excused: @excused,
    qualified: @qualified,
  }
}

// An area that's left out keeps its returns. If one area's are refused, none are saved.
fn record_returns(clerk: Clerk, edit tx: Tx, week: Week, number: Int, returns: NewReturns) {
  // The only lines that are saved are this order's, for areas that were named, with the returns
  // that were given for them.
  claim before Tx.insert_all<access.OrderLines, sql.OneOwner, LineRow>(_, _, items, _) {
    every row in items {
      row.week == week
        and row.number == number
        and returns.areas.get(row.area) == some(row.line.returns())
    }
  }

  (orders, lines) = access.orders_to_change(edit tx, clerk)
  order = error.found(find(edit tx, clerk.court, week, number))
  for code, _ in returns.areas {
    if not order.areas.has(code) { fail bad_area(code, "isn't in the order") }
  }

  var rows = List<LineRow>()
  for code, before in order.areas {
    AreaReturns { undeliverable, disqualified, excused, qualified } =
      returns.areas.get(code) else continue
    line = Line { summonses: before.summonses, undeliverable, disqualified, excused, qualified }
    if line.returned() > line.summonses { fail bad_area(code, "has more returns than summonses") }
    rows.push(LineRow { week, number, area: code, line })
  }

  _ = tx.insert_all(lines, rows, on_conflict: """
    (court_id, week, number, area) do update
    set undeliverable = excluded.undeliverable, disqualified = excluded.disqualified,
      excused = excluded.excused, qualified = excluded.qualified
    """)
  tx.must_change(
    "update {orders} set closed = {returns.closed} where week = {week} and number = {number}"
  )
}

fn bad_area(code: Str, reason: error.Sentence) -> error.Error {
  error.with_field(error.bad_request(reason), "areas.{code}")
}

fn cancel(clerk: Clerk, edit tx: Tx, week: Week, number: Int) {
  (orders, _) = access.orders_to_change(edit tx, clerk)
  order = error.found(find(edit tx, clerk.court, week, number))
  if order.closed or order.areas.any((_, line) => line.returned() > 0) {
    fail error.conflict("the order is closed, or has returns", code: "has_returns")
  }

  tx.must_change("delete from {orders} where week = {week} and number = {number}")
}
