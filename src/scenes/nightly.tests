// The nightly pass: when it runs, and that it gets done.
import time
import server/scenarios { becomes_true, checkpoint, day, wait }
import server/test_db
import ../main { with_server, with_settings }
import ./helpers { county, next_week, pass_the_night, skip }

with scenarios

test "each night, every court's upcoming plans are saved, and short weeks are logged" {
  with_server(() => {
    (office, other, since) = (county(), county("bo"), checkpoint())
    expect office.request("2027-03-15", 376) == 204
    before = office.plan().json_at("plan")
    expect not office.is_saved()

    pass_the_night()
    expect office.is_saved() and office.is_saved("2027-03-15") and other.is_saved()
    expect office.plan().json_at("plan") == before
    expect office.plan().text_at("computed_at").starts_with("2027-03-02T02:00")
    expect since.log_lines().count(line => line.contains("short of jurors")) == 1

    // A week that has begun is left alone, and a night that was missed is made up for.
    skip(day * 6 + 1h)
    wait(1m)
    expect office.plan().text_at("computed_at").starts_with("2027-03-02T02:00")
    expect office.plan("2027-03-15").text_at("computed_at").starts_with("2027-03-08T03:0")
    expect office.is_saved("2027-03-15")
  })
}

test "the pass runs at REFRESH_HOUR in TIME_ZONE" {
  with_settings(["TIME_ZONE=America/Chicago", "REFRESH_HOUR=4"], () => {
    office = county()  // It's 03:00 there.
    skip(58m)
    wait(1m)
    expect not office.is_saved()
    wait(2m)
    expect office.is_saved()
  })
}

test "returns that arrive in the middle of the pass are never missed" {
  set_time_limit(5m)
  with_server(() => {
    office = county()
    first = time.Date.parse(next_week) else panic("a date")
    weeks = List.filled_by(20, i => "{first.plus_days(7 * i) else panic("a date")}")
    for week in weeks { expect office.request(week, 150) == 204 }
    skip(16h + 59m + 58s)

    // This starts as soon as the first plan has been saved, while the others are being worked out.
    while test_db.rows("select 1 from saved_plan").is_empty() { wait(10ms) }
    expect office.record("north", "2027-02-22", 100, 75) == 204
    expect becomes_true(1m, () => test_db.rows("select 1 from saved_plan").size == weeks.size)
    expect test_db.rows("select distinct history_version from saved_plan").size == 2

    for week in weeks { expect office.total(week) == 267 }
  })
}

test "whatever fails during the pass, the week's plan is saved soon after" {
  set_time_limit(5m)
  with_server(() => {
    office = county()
    skip(16h + 59m + 58s)
    simulate(() => wait(12s))
    expect becomes_true(15m, () => not test_db.rows("select 1 from saved_plan").is_empty())
    expect office.is_saved() and office.total() == 400
  })
}
