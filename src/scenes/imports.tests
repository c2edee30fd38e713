// Other programs may write to the database, as when a court's old records are loaded.
import json
import sql
import tasks
import time
import server/scenarios { wait }
import ../access { Role }
import ../main { with_server }
import ../shares
import ./helpers {
  Office, admin, county, first_order, next_week, no_returns, outcome, pass_the_night, set_duty,
  week_orders,
}
import ./other_program { bypass_server, import_slowly, is_imported }

with scenarios

// ## What the database takes

test "a headcount that's imported for a Tuesday doesn't stop another court's nightly pass" {
  with_server(() => {
    (_, other) = (county(), county("bo"))
    _ = is_imported("insert into request values (1, '2027-03-16', 150)")
    pass_the_night()
    expect other.is_saved()
  })
}

// The first court is given each value by its route, and the second by an import.
fn offer_number(office: Office, n: Int) {
  expect is_imported("update area set population = {n} where court_id = 2")
    == (office.set_area("north", n, 1) == 204)
  expect is_imported("update area set eligible_addresses = {n} where court_id = 2")
    == (office.set_area("north", 1, n) == 204)
  expect is_imported("update request set headcount = {n} where court_id = 2")
    == (office.request(next_week, n) == 204)
  expect is_imported("""
    update mailing set mailed = {n}, undeliverable = 1, disqualified = 2, excused = 3, qualified = 0
    where court_id = 2
    """)
    == (office.record("north", "2027-02-15", n, 0) == 204)
}

fn offer_word(office: Office, word: Str) {
  expect is_imported("insert into area values (2, {word}, 'x', 1, 1) on conflict do nothing")
    == (office.set_area(word.percent_encode(), 1, 1) == 204)
  expect is_imported("update membership set duty = {word} where court_id = 2")
    == (set_duty(office.court, 1, word).status() == 204)
  account = json.object().text("name", "cy").text("role", word).finish()
  expect is_imported("update account set role = {word} where name = 'bo'")
    == (admin().post("/accounts", account).status() == 201)
}

// A mailing's day has to be past, and a headcount's upcoming, or the routes refuse it for that.
fn offer_days(office: Office, past: Str, upcoming: Str) {
  expect is_imported("""
    insert into mailing values (2, 'north', {past}::text::date, 9, 1, 2, 3, 0) on conflict do nothing
    """)
    == (office.record("north", past, 9, 0) == 204)
  expect is_imported(
    "insert into request values (2, {upcoming}::text::date, 1) on conflict do nothing"
  ) == (office.request(upcoming, 1) == 204)
}

// Whatever the database has taken, the second court can read it all, and the night passes.
fn with_importer(imports: fn(Office)) {
  with_server(() => {
    (office, importer) = (county(), county("bo"))
    imports(office)
    for path in ["areas", "mailings", "members", "weeks", "yields", "weeks/{next_week}/plan.csv"] {
      expect importer.get(path).status() == 200
    }

    pass_the_night()
    expect office.is_saved() and importer.is_saved()
  })
}

test "at each limit, the database takes just the values that the routes take" {
  with_importer(office => {
    for n in [-1, 0, 1, 6, shares.max_people, shares.max_people + 1] { offer_number(office, n) }
    for word in ["", "-a", "_a-Z9", "St. Mary", "é", "a\n", "a".repeat(40), "a".repeat(41)] {
      offer_word(office, word)
    }

    for duty in access.Duty.all { offer_word(office, duty.name) }
    for role in Role.all { offer_word(office, role.name) }
    offer_days(office, "0001-01-01", "2032-02-23")
    offer_days(office, "0001-12-25 BC", "10000-01-03")
    offer_days(office, "-infinity", "infinity")
  })
}

type Days = Int where 0 <= it <= 1_000

test "the database takes just the values that the routes take" (n: Int, word: Text, days: Days) {
  set_time_limit(5m)
  monday = time.Date.parse(next_week) else panic("a date")
  past = monday.plus_days(-7 - days) else panic("a date")
  upcoming = monday.plus_days(days) else panic("a date")
  with_importer(office => {
    offer_number(office, n)
    offer_word(office, word)
    offer_days(office, "{past}", "{upcoming}")
  })
}

test "an import may give a court as many areas as a clerk may, and no more" {
  with_importer(_ => {
    expect is_imported(
      "insert into area select 2, n, 'x', 1, 1 from generate_series(3, {shares.max_areas}::int) n"
    )
    expect not is_imported("insert into area values (2, 'extra', 'x', 1, 1)")
    expect is_imported("insert into area values (1, 'extra', 'x', 1, 1)")
    expect not is_imported("update area set court_id = 2 where code = 'extra'")
  })
}

fn is_order_imported(number: Int, area: Str, summonses: Int) -> Bool {
  is_imported("""
    with added as (insert into mail_order values (1, '2027-03-08', {number}, false))
    insert into order_line values (1, '2027-03-08', {number}, {area}, {summonses}, 0, 0, 0, 0)
    """)
}

test "an imported order keeps to its area's addresses, and uses up its number" {
  with_server(() => {
    office = county()
    expect office.order(400).status() == 201
    for summonses in [-1, 0, 201, shares.max_people + 1] {
      expect not is_order_imported(7, "south", summonses)
    }

    expect not is_order_imported(0, "south", 1) and not is_order_imported(7, "east", 1)
    expect tasks.map_index(2, i => is_order_imported(6 + i, "south", 200)).count(it => it) == 1
    expect office.summary() == "covered: north 300+0, south 300+0; 300/1 of 300/1"

    expect is_order_imported(9, "north", 1) and office.cancel(9) == "204"
    expect office.request(next_week, 301) == 204 and office.order(4).int_at("number") == 10
  })
}

test "the database takes just the returns that the route takes, and no change to the summonses" {
  with_server(() => {
    office = county()
    expect office.order(400).status() == 201 and office.set_area("south", 10_000, 50) == 204
    for n in [-1, 0, 97, 98, shares.max_people + 1] {
      for back in [(n, 1, 1, 1), (1, n, 1, 1), (1, 1, n, 1), (1, 1, 1, n)] {
        expect is_imported("""
          update order_line set undeliverable = {back.0}, disqualified = {back.1},
            excused = {back.2}, qualified = {back.3}
          """)
          == (office.report(1, [("south", back)]) == 204)
      }
    }

    expect office.report(1, no_returns()) == 204 and office.set_area("west", 1, 900) == 204
    expect not is_imported("update order_line set summonses = summonses - 1")
    expect not is_imported("update order_line set area = 'west' where area = 'north'")
    expect not is_imported("delete from request")
    expect office.get(week_orders).json_at("items") == "[{first_order}]"
  })
}

// ## Tables that are emptied and filled again

// Empties a table and fills it again, in one transaction, and reads in between. Returns whether the
// database allowed it.
fn during_reload(empty: sql.Statement, fill: sql.Statement, read: concurrent fn()) -> Bool {
  (is_reloaded, _) = tasks.all(
    () => import_slowly(empty, 1s, last: fill),
    () => {
      wait(500ms)
      read()
    },
  )

  is_reloaded
}

test "a week isn't called short while its history is truncated and loaded again" {
  with_server(() => {
    office = county()
    bypass_server("create table backup as table mailing")
    _ = during_reload("truncate mailing", "insert into mailing table backup", () => {
      expect office.plan().text_at("plan.status") == "covered"
    })
  })
}

// Each way to empty each table that a plan is made from, the statement that puts its rows back,
// and whether it's allowed.
fn reloads() -> List<(sql.Statement, sql.Statement, Bool)> {
  mailings: sql.Statement = "insert into mailing table old_mailing"
  areas: sql.Statement =
    "with added as (insert into area table old_area) insert into mailing table old_mailing"
  requests: sql.Statement = "insert into request table old_request"
  [
    ("delete from mailing", mailings, true),
    ("truncate mailing", mailings, false),
    ("with gone as (delete from mailing) delete from area", areas, true),
    ("truncate area cascade", areas, false),
    ("delete from request", requests, true),
    ("truncate request cascade", requests, false),
  ]
}

test "a transaction that leaves the rows as they were changes no plan, even while it runs" {
  with_server(() => {
    office = county()
    if each(true, false) { pass_the_night() }  // which keeps the yields, and saves a plan
    bypass_server("create table old_mailing as table mailing")
    bypass_server("create table old_area as table area")
    bypass_server("create table old_request as table request")

    sheet: List<Text> = [
      "2027-03-08|north|North ann|300|covered|",
      "2027-03-08|south|South ann|100|covered|",
    ]
    ways = reloads()
    (empty, fill, is_allowed) = ways[each(0..ways.size)]
    expect during_reload(empty, fill, () => { expect office.sheet() == sheet }) == is_allowed
    expect office.sheet() == sheet
  })
}

// The same, for the tables of orders.
fn order_reloads() -> List<(sql.Statement, sql.Statement, Bool)> {
  lines: sql.Statement = "insert into order_line table old_line"
  both: sql.Statement =
    "with added as (insert into mail_order table old_order) insert into order_line table old_line"
  [
    ("delete from order_line", lines, true),
    ("truncate order_line", lines, false),
    ("delete from mail_order", both, true),
    ("truncate mail_order cascade", both, false),
  ]
}

test "a transaction that reloads the orders doesn't have their need ordered again" {
  with_server(() => {
    office = county()
    expect office.order(400).status() == 201
    bypass_server("create table old_order as table mail_order")
    bypass_server("create table old_line as table order_line")

    ways = order_reloads()
    (empty, fill, is_allowed) = ways[each(0..ways.size)]
    expect during_reload(empty, fill, () => {
      expect office.total() == 0 and outcome(office.order(400)) == "409 plan_changed"
    }) == is_allowed

    expect office.get(week_orders).json_at("items") == "[{first_order}]"
  })
}
