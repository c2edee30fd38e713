// No court can see or change another's data.
import server/access_test { Customer }
import server/scenarios
import server/test_db
import server/two_worlds
import ../main { with_server }
import ./helpers {
  Office, add_account, add_court, admin, hire, next_week, open_office, outcome, set_duty,
}

with scenarios

test "a court is open only to those who work for it" {
  with_server(() => {
    (court, other) = (add_court("Superior"), add_court("District"))
    ann = hire(court, "ann", "clerk")
    expect admin().get("/courts").int_at("items.size") == 2
    expect ann.get("/courts").json_at("items") == `[{"id":1,"name":"Superior"}]`
    expect ann.get("{court}/members").json_at("items") == `[{"account_id":2,"duty":"clerk"}]`
    expect ann.get("{other}/members").status() == 404
    expect admin().get("{court}/members").status() == 404

    expect admin().delete("{court}/members/2").status() == 204
    expect ann.get("{court}/members").status() == 404
    expect admin().delete("{court}/members/2").status() == 404
  })
}

// The courts have different codes and weeks. Otherwise their pages would have the same cursors,
// which would look like a leak.
fn set_up_court(name: Str) -> Customer {
  office = open_office(name)
  for code in ["{name}-north", "{name}-south"] {
    expect office.set_area(code, 30_000, 600, "Area of {name}") == 204
    expect office.record(code, "2027-02-15", 100, 25) == 204
  }

  expect office.set_area("{name}-spare", 10, 5, "Spare of {name}") == 204
  weeks = if name == access_test.names[0] {
    [next_week, "2027-03-15"]
  } else {
    ["2027-03-22", "2027-03-29"]
  }

  for week in weeks { expect office.request(week, 150) == 204 }
  expect office.plan(weeks[0]).status() == 200
    and office.get("weeks/{weeks[0]}/plan.csv").status() == 200

  // The first week gets orders, and the second is left for the test to order.
  for headcount in [50, 100, 150] {
    expect office.request(weeks[0], headcount) == 204
    expect office.order(office.total(weeks[0]), weeks[0]).status() == 201
  }

  clerk = hire(office.court, "{name}'s clerk", "clerk")
  scheduler = hire(office.court, "{name}'s scheduler", "scheduler")
  (spare_id, spare) = add_account("{name}'s spare")
  expect set_duty(office.court, spare_id, "administrator").status() == 204

  // The test copies requests that it couldn't make up.
  expect office.set_area("{name}-gone", 10, 5) == 204
  expect office.record("{name}-gone", "2027-02-15", 100, 25) == 204
  expect office.delete("mailings/{name}-gone/2027-02-15") == 204
  expect office.delete("areas/{name}-gone") == 204
  expect office.get("weeks/{weeks[0]}/orders/1/sheet.csv").status() == 200
  expect office.cancel(3, weeks[0]) == "204"
  expect office.report(
    2,
    [("{name}-north", (1, 2, 3, 4)), ("{name}-south", (4, 3, 2, 1))],
    week: weeks[0],
  ) == 204
  for list in ["areas", "mailings", "members", "weeks", "weeks/{weeks[0]}/orders"] {
    expect office.get("{list}?after={office.get("{list}?limit=1").text_at("next")}").status() == 200
  }

  Customer {
    people: [office.client, clerk, scheduler],
    staff: [admin()],
    staff_only: ["/accounts/*", "POST /courts", "/courts/:court/members/:account"],
    never_changes: [
      ([clerk], "select * from request"),
      ([scheduler], "select * from mailing"),
      ([scheduler], "select * from area"),
      ([scheduler], "select * from mail_order"),
      ([scheduler], "select * from order_line"),
      ([office.client], "select * from membership"),
    ],
    leavers: [(spare, admin().new_request("DELETE", "{office.court}/members/{spare_id}", ""))],
  }
}

// This finds each route by itself, and fails if one court can see or change another's data.
test "each route keeps courts apart" {
  set_time_limit(10m)

  // Any court may add a row of its own with the same week or code as another's.
  exceptions: List<access_test.Exception> = [
    :shared_input("PUT /courts/:court/weeks/:week", "week"),
    :shared_input("PUT /courts/:court/areas/:code", "code"),
  ]

  access_test.run(with_server, set_up_court, exceptions, read_rows: test_db.rows)
}

// The courts have the same code, so yields that were mixed up would show. The scene is small, since
// the outsider tries each of its words in each route.
test "nobody outside a court can tell what came of its mailings" {
  set_time_limit(10m)
  two_worlds.run(with_server, worlds => {
    (office, other) = (open_office(), open_office("bo"))
    expect other.set_area("a", 9, 9) == 204 and other.request(next_week, 1) == 204
    _ = worlds.secretly(owner: office.client, outsiders: [other.client], () => {
      expect office.set_area("a", 9, 9) == 204 and office.request(next_week, 1) == 204
      expect office.record("a", "2027-02-22", 9, 1) == 204 and office.order(9).status() == 201
      expect office.report(1, [("a", (1, 1, 1, 1))], is_closed: true) == 204
      office.plan()
    })

    // The test can't make up these requests.
    intruder = Office { court: office.court, client: other.client }
    for path in ["mailings/a/2027-02-22", "areas/a"] { expect intruder.delete(path) == 404 }
    expect intruder.order(0).status() == 404 and outcome(other.order(0)) == "409 nothing_to_mail"
    for outsider in [intruder, other] {
      expect outsider.report(1, []) == 404 and outsider.cancel(1) == "404"
    }

    expect other.delete("mailings/a/2027-02-22") == 404
    expect other.delete("areas/a") == 204 and other.set_area("a", 9, 9) == 204
  })
}
