// A plan that the nightly pass saved is served only while it's right.
import sql
import server/scenarios
import ../main { with_server }
import ./helpers { county, low_returns, next_week, outcome, pass_the_night }
import ./other_program { bypass_server, is_imported }

with scenarios

// ## Plans that are out of date

type Change =
  | new_returns
  | corrected_returns
  | removed_returns
  | fewer_addresses
  | new_area
  | removed_area
  | headcount

test "a saved plan isn't served once anything behind it has changed" {
  with_server(() => {
    office = county()
    expect office.set_area("new", 10_000, 500) == 204
    pass_the_night()
    expect office.is_saved() and office.total() == 500

    (status, total) = match each(Change.all) {
      :new_returns => (office.record("north", "2027-02-22", 100, 75), 334)
      :corrected_returns => (office.record("south", "2027-02-15", 100, 25), 750)
      :removed_returns => (office.delete("mailings/south/2027-02-15"), 1_000)
      :fewer_addresses => (office.set_area("new", 10_000, 30), 430)
      :new_area => (office.set_area("newer", 10_000, 500), 600)
      :removed_area => (office.delete("areas/new"), 400)
      :headcount => (office.request(next_week, 75), 250)
    }

    expect status == 204 and office.total() == total and not office.is_saved()
    expect office.sheet().sum(row => row.split('|').get(3)?.to_int() else panic("a count")) == total
  })
}

// Each is a write that no route makes, and the total that it leads to. It starts at 500.
fn outside_writes() -> List<(sql.Statement, Int)> {
  [
    ("insert into mailing values (1, 'north', '2027-02-22', 100, 0, 0, 0, 75)", 334),
    ("update mailing set qualified = 25 where court_id = 1", 750),
    ("delete from mailing where court_id = 1 and area = 'south'", 1_000),
    ("delete from mailing", 0),
    ("insert into area values (1, 'newer', 'Newer', 10000, 500)", 600),
    ("update area set eligible_addresses = 30 where code = 'new'", 430),
    ("delete from area where code = 'new'", 400),
    ("update request set headcount = 75", 250),
  ]
}

test "a saved plan isn't served after a change that's made straight in the database" {
  with_server(() => {
    office = county()
    expect office.set_area("new", 10_000, 500) == 204
    pass_the_night()
    expect office.is_saved() and office.total() == 500

    writes = outside_writes()
    (write, total) = writes[each(0..writes.size)]
    bypass_server(write)
    expect office.total() == total and not office.is_saved()
  })
}

test "rows that move to another court end both courts' plans, and no third court's" {
  with_server(() => {
    (giver, taker, other) = (county(), county("bo"), county("cy"))
    expect giver.record("north", "2027-02-22", 100, 75) == 204
    expect giver.set_area("new", 10_000, 500) == 204
    pass_the_night()
    expect [giver.total(), taker.total()] == [334, 400]

    if each(true, false) {
      bypass_server("update mailing set court_id = 2 where week = '2027-02-22'")
      expect [giver.total(), taker.total()] == [500, 267]
    } else {
      bypass_server("update area set court_id = 2 where code = 'new'")
      expect [giver.total(), taker.total()] == [267, 500]
    }

    expect other.is_saved()
  })
}

test "a version can't be put back, which would revive an older plan" {
  with_server(() => {
    office = county()
    pass_the_night()
    expect office.record("north", "2027-02-22", 100, 75) == 204
    expect office.set_area("new", 10_000, 500) == 204

    expect bypass_server("update court set history_version = history_version - 1") fails _
    expect bypass_server("update court set areas_version = areas_version - 1") fails _
    expect bypass_server("update court set orders_version = orders_version - 1") fails _
    expect office.total() == 334
  })
}

// The week's order 1 is closed, and its order 2 is open. Each write is followed by what its orders
// are then expected to bring, and by another week's total. Those start at 8353/80 and 553.
fn outside_order_writes() -> List<(sql.Statement, Text, Int)> {
  [
    ("update mail_order set closed = false", "150/1", 401),
    ("update mail_order set closed = true", "90/1", 596),
    ("delete from mail_order where number = 1", "20/1", 401),
    ("delete from mail_order where number = 2", "90/1", 553),
    ("delete from order_line where number = 1", "20/1", 401),
    ("delete from order_line where number = 2", "90/1", 553),
    ("update order_line set qualified = 75 where number = 1 and area = 'north'", "6161/40", 423),
    ("update order_line set qualified = 13 where number = 2 and area = 'south'", "8691/80", 553),
    ("insert into order_line values (1, '2027-03-08', 1, 'new', 9, 0, 0, 0, 9)", "9073/80", 550),
  ]
}

test "every plan counts a change to an order that's made straight in the database" {
  set_time_limit(5m)
  with_server(() => {
    (office, other_week) = (county(), "2027-03-15")
    expect office.request(other_week, 150) == 204
    expect office.order(400).status() == 201 and office.report(1, low_returns()) == 204
    expect office.order(54).status() == 201
    expect office.report(1, low_returns(), is_closed: true) == 204
    expect office.set_area("new", 100, 9) == 204
    pass_the_night()
    expect office.is_saved() and office.is_saved(other_week)

    writes = outside_order_writes()
    (write, from_orders, total) = writes[each(0..writes.size)]
    bypass_server(write)
    expect office.plan().text_at("plan.expected_from_orders") == from_orders
    expect office.total(other_week) == total
  })
}

test "a withdrawn week has no plan, even if one was saved" {
  with_server(() => {
    office = county()
    pass_the_night()
    expect office.delete("weeks/{next_week}") == 204 and office.plan().status() == 404
  })
}

test "nothing between the server and a clerk may keep a plan or the yields" {
  with_server(() => {
    path = each("weeks/{next_week}/plan", "weeks/{next_week}/plan.csv", "yields")
    expect county().get(path).header("cache-control").contains("no-store")
  })
}

// ## Plans that have been spoiled

test "a saved plan that has been blanked is worked out again" {
  with_server(() => {
    office = county()
    pass_the_night()
    expect office.is_saved()

    bypass_server("update saved_plan set forecast = {each("", `{}`)}")
    expect office.plan().status() == 200 and office.total() == 400
    expect office.sheet()
      == ["2027-03-08|north|North ann|300|covered|", "2027-03-08|south|South ann|100|covered|"]
    expect office.request(next_week, 160) == 204
    expect office.summary() == "covered: north 0+320, south 0+107; 0/1 of 641/4"
    expect office.order(427).status() == 201
  })
}

type Place = Int where 0 <= it <= 400

// Writes to each column of a saved plan. `at` is within its text, which has over 400 characters.
fn spoilings(text: Str, n: Int, at: Place) -> List<sql.Statement> {
  [
    "update saved_plan set forecast = {text}",
    "update saved_plan set forecast = left(forecast, {at}::int)",
    "update saved_plan set forecast = forecast::jsonb #- '\{plan,areas,north}'",
    "update saved_plan set forecast = jsonb_set(forecast::jsonb, '\{plan,total}', to_jsonb({n}))",
    """
      update saved_plan
      set forecast = jsonb_set(forecast::jsonb, '\{plan,areas,north,summonses}', to_jsonb({n}))
      """,
    "update saved_plan set headcount = {n}",
    "update saved_plan set history_version = {n}, areas_version = {n}, orders_version = {n}",
  ]
}

fn spoil_saved_plan(text: Str, n: Int, at: Place) {
  with_server(() => {
    office = county()
    plan = office.plan().json_at("plan")
    pass_the_night()
    expect office.is_saved()

    bypass_server("create table unspoiled as table saved_plan")
    for write in spoilings(text, n, at) {
      bypass_server("delete from saved_plan")
      bypass_server("insert into saved_plan table unspoiled")
      _ = is_imported(write)
      expect office.plan().status() == 200 and office.plan().json_at("plan") == plan
      expect office.sheet().size == 2 and outcome(office.order(399)) == "409 plan_changed"
    }
  })
}

test "however a saved plan is spoiled, its week's plan is the same" (
  text: Text,
  n: Int,
  at: Place,
) {
  set_time_limit(5m)
  spoil_saved_plan(text, n, at)
}

test "a saved plan that's spoiled with values far out of range leaves its week's plan the same" {
  spoil_saved_plan("[".repeat(100_000), each(Int.min_value(), Int.max_value()), 400)
}
