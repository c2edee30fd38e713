// A write that has to wait holds up nobody else. test/imports.py does the same under real load.
import sql
import tasks
import server/scenarios { wait }
import ../main { with_server }
import ./helpers { Office, admin, county, low_returns, mailing, returns_body }
import ./other_program { import_slowly }

with scenarios

// Every route that writes a court's rows: its method, its path and a body that it takes.
fn court_writes() -> List<(Str, Str, Text)> {
  [
    ("PUT", "members/2", `{"duty":"administrator"}`),
    ("DELETE", "members/2", ""),
    ("PUT", "areas/north", `{"name":"North","population":1,"eligible_addresses":1}`),
    ("DELETE", "areas/spare", ""),
    ("POST", "mailings", `{"mailings":[` + mailing("north", "2027-02-08", 100, 25) + "]}"),
    ("DELETE", "mailings/north/2027-02-15", ""),
    ("PUT", "weeks/2027-03-15", `{"headcount":1}`),
    ("DELETE", "weeks/2027-03-15", ""),
    ("POST", "weeks/2027-03-15/orders", `{"total":400}`),
    ("PUT", "weeks/2027-03-08/orders/1/returns", returns_body(false, low_returns())),
    ("DELETE", "weeks/2027-03-08/orders/1", ""),
  ]
}

// Writes every row of the first court, and commits after the pause.
fn lock_first_court(pause: Duration) -> Bool {
  rewrite: sql.Statement = """
    with members as (update membership set duty = duty where court_id = 1),
      areas as (update area set name = name where court_id = 1),
      mailings as (update mailing set mailed = mailed where court_id = 1),
      orders as (update mail_order set closed = closed where court_id = 1)
    update request set headcount = headcount where court_id = 1
    """
  import_slowly(rewrite, pause)
}

fn within_two_seconds(request: fn() -> Int) -> Int {
  began = Clock.now()
  answer = request()
  expect Clock.now() - began < 2s
  answer
}

test "whichever of a court's writes wait for its import, nobody outside it is held up" {
  set_time_limit(5m)
  with_server(() => {
    (office, other) = (county(), county("bo"))
    expect office.order(400).status() == 201 and office.request("2027-03-15", 150) == 204
    expect office.set_area("spare", 1, 0) == 204

    writes = court_writes()
    (method, path, body) = writes[each(0..writes.size)]
    client = if path.starts_with("members") { admin() } else { office.client }
    (is_saved, statuses, _) = tasks.all(
      () => lock_first_court(4s),
      () => {
        wait(500ms)

        // There are more than the server has connections, and each spells the court's id its own
        // way.
        tasks.map_index(
          20,
          i => client.call(method, "/courts/{"0".repeat(i)}%31/{path}", body).status(),
        )
      },
      () => {
        wait(1500ms)
        expect within_two_seconds(() => other.total()) == 400
        expect within_two_seconds(() => other.record("north", "2027-02-22", 100, 25)) == 204
        intruder = Office { court: office.court, client: other.client }
        expect within_two_seconds(() => intruder.delete("areas/north")) == 404
      },
    )

    expect is_saved and statuses.any(status => status is 201 | 204)

    // The limit on waiting for a lock goes by the real clock, so a slow machine may reach it.
    expect statuses.all(status => status is 201 | 204 | 404 | 409 | 503)
  })
}

test "writes that run out of time behind an import are 503, and save nothing" {
  set_time_limit(5m)
  with_server(() => {
    office = county()
    (_, statuses) = tasks.all(
      () => lock_first_court(33s),
      () => {
        wait(500ms)
        tasks.map_index(3, _ => office.record("north", "2027-02-22", 100, 75))
      },
    )

    expect statuses == [503, 503, 503] and office.total() == 400
    expect office.record("north", "2027-02-22", 100, 75) == 204 and office.total() == 267
  })
}

test "a clerk's slow upload doesn't hold up the court's other writes" {
  with_server(() => {
    office = county()
    slow = Office { ..office, client: office.client.with_slow_body(10s) }
    padded = mailing("north", "2027-02-22", 100, 75) + " ".repeat(each(0, 1_000_000))
    statuses = tasks.all(
      () => slow.send([padded]).status(),
      () => {
        wait(1s)
        within_two_seconds(() => office.record("south", "2027-02-22", 100, 25))
      },
    )

    expect statuses == (204, 204)
  })
}
