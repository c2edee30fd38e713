// After a backup is restored, or rows are loaded with the triggers off, only what the database
// holds is served. test/restore.py does the same with Postgres's own tools.
import server/scenarios { becomes_true, move_clock, start }
import server/test_db
import ../main { with_server }
import ./helpers { Office, county, outcome, pass_the_night }
import ./other_program { bypass_server, bypass_triggers }

with scenarios

// README.md gives this to follow a load with the triggers off.
fn raise_versions() {
  bypass_server(
    "update court set history_version = history_version + 1, areas_version = areas_version + 1"
  )
}

test "after a load with the triggers off, raising the versions by hand ends the older plans" {
  with_server(() => {
    office = county()
    pass_the_night()
    bypass_triggers("update mailing set qualified = 25")
    raise_versions()
    expect office.total() == 600
  })
}

test "yields that were kept before a backup was restored aren't taken for the new history's" {
  with_server(() => {
    office = county()
    bypass_server("create table backup as select history_version from court")
    expect office.record("north", "2027-02-22", 100, 75) == 204 and office.total() == 267

    bypass_triggers("delete from mailing where week = '2027-02-22'")
    bypass_triggers("update court set history_version = (table backup)")
    expect office.total() == 400
    expect office.record("south", "2027-02-22", 100, 0) == 204 and office.total() == 534
  })
}

fn back_up() {
  bypass_server("create table backup_court as table court")
  bypass_server("create table backup_area as table area")
  bypass_server("create table backup_mailing as table mailing")
}

// This leaves the tables in place, and any saved plans, as restoring only some rows does.
fn restore() {
  bypass_triggers("delete from mailing")
  bypass_triggers("insert into mailing table backup_mailing")
  bypass_triggers("""
    with areas as (
      update area set population = b.population from backup_area b
      where (b.court_id, b.code) = (area.court_id, area.code))
    update court set history_version = b.history_version, areas_version = b.areas_version,
      orders_version = b.orders_version
    from backup_court b where b.id = court.id
    """)
}

fn load_north(qualified: Int) {
  bypass_triggers(
    "insert into mailing values (1, 'north', '2027-02-22', 900, 0, 0, 0, {qualified})"
  )
  raise_versions()
}

test "a load that's done again after a restore replaces the first in yields, plans and orders" {
  with_server(() => {
    office = county()
    back_up()
    load_north(725)
    expect office.summary() == "covered: north 0+150, south 0+50; 0/1 of 150/1"

    restore()
    load_north(225)
    yields = office.get("yields")
    expect yields.int_at("areas.0.qualified") == 250 and yields.int_at("areas.0.mailed") == 1_000

    sheet: List<Text> = [
      "2027-03-08|north|North ann|300|covered|",
      "2027-03-08|south|South ann|100|covered|",
    ]
    expect office.total() == 400 and office.sheet() == sheet
    move_clock(17h)  // The server goes on running, so it still has whatever it had kept.
    expect becomes_true(15m, () => office.is_saved())
    expect office.total() == 400 and office.sheet() == sheet
    start([])
    expect office.total() == 400 and office.sheet() == sheet
    expect outcome(office.order(200)) == "409 plan_changed" and outcome(office.order(400)) == "201"
  })
}

type Figure = Int where 1 <= it <= 90
type Write = load_mailings(Figure) | load_areas(Figure) | record(Figure) | set_area(Figure)
type Writes = List<Write> where it.size <= 2

fn Office.write(self, write: Write) {
  match write {
    :load_mailings(n) => bypass_triggers(
      "update mailing set undeliverable = 1, disqualified = 2, excused = 3, qualified = {n}"
    )
    :load_areas(n) => bypass_triggers("update area set population = {n} where code = 'north'")
    :record(n) => expect @record("south", "2027-02-22", 100, n) == 204
    :set_area(n) => expect @set_area("south", n, 300) == 204
  }

  if write is :load_mailings(_) | :load_areas(_) { raise_versions() }
}

// The yields and the plan have just the history and the areas that the database holds.
fn Office.expect_what_is_held(self) {
  (yields, plan) = (@get("yields"), @plan())
  held = test_db.rows("""
    select code, population, sum(mailed), sum(qualified) from area join mailing on area = code
    group by code, population order by code
    """)
  expect yields.int_at("areas.size") == held.size
  for i, row in held {
    [some(code), some(population), some(mailed), some(qualified)] = row else panic("four values")
    expect yields.json_at("areas.{i}.mailed") == mailed
    expect yields.json_at("areas.{i}.qualified") == qualified
    expect plan.json_at("plan.areas.{code}.yield.mailed") == mailed
    expect plan.json_at("plan.areas.{code}.yield.qualified") == qualified
    expect plan.json_at("plan.areas.{code}.population") == population
  }
}

fn Office.follow(self, writes: [Write]) {
  for write in writes {
    @write(write)
    @expect_what_is_held()
  }
}

// Each side of the restore begins with a load, of a figure that the other's doesn't have.
test "whatever is written around a restore, only what the database holds is served" (
  are_mailings_loaded: Bool,
  lost: Writes,
  kept: Writes,
) {
  set_time_limit(5m)
  (wrong, right): (Write, Write) = if are_mailings_loaded {
    (:load_mailings(70), :load_mailings(20))
  } else {
    (:load_areas(70), :load_areas(20))
  }

  with_server(() => {
    office = county()
    back_up()
    office.follow([wrong] + lost)
    move_clock(17h)
    expect becomes_true(15m, () => office.is_saved())

    restore()
    office.expect_what_is_held()
    office.follow([right] + kept)
  })
}
