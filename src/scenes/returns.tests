// An order's returns, and the top-ups that they call for.
import tasks
import server/scenarios { day }
import ../main { with_server }
import ./helpers {
  Back, Office, back_from, county, first_order, low_returns, mailing_with, next_week, no_returns,
  open_office, pass_another_night, pass_the_night, returns_body, skip, week_orders,
}

with scenarios

test "low returns call for a top-up, and count in the yields only while their order is closed" {
  with_server(() => {
    (office, other_week) = (county(), "2027-03-15")
    has_nights = each(true, false)
    (yields, mailings) = (office.get("yields").body, office.get("mailings").body)
    expect office.request(other_week, 150) == 204 and office.order(400).status() == 201
    if has_nights { pass_the_night() }

    expect office.report(1, low_returns()) == 204
    expect office.summary() == "covered: north 300+41, south 100+13; 130/1 of 150/1"
    expect office.sheet()
      == ["2027-03-08|north|North ann|41|covered|", "2027-03-08|south|South ann|13|covered|"]
    expect office.get("yields").body == yields
    expect office.summary(other_week) == "covered: north 0+300, south 0+100; 0/1 of 150/1"
    expect office.order(54).int_at("number") == 2
    if has_nights { pass_another_night() }

    expect office.report(1, low_returns(), is_closed: true) == 204
    expect office.get("yields").json_at("areas")
      == `[{"area":"north","mailed":400,"undeliverable":150,"disqualified":50,"excused":45,`
        + `"qualified":55,"not_returned":100},`
        + `{"area":"south","mailed":200,"undeliverable":20,"disqualified":10,"excused":15,`
        + `"qualified":135,"not_returned":20}]`
    expect office.get("mailings").body == mailings
    expect office.summary() == "covered: north 341+126, south 113+42; 8353/80 of 12007/80"
    expect office.summary(other_week).starts_with("covered: north 0+414, south 0+138;")
    expect office.order_sheet(1)
      == ["2027-03-08|1|north|North ann|300", "2027-03-08|1|south|South ann|100"]
    if has_nights { pass_another_night() }

    expect office.report(1, low_returns()) == 204
    expect office.total() == 0 and office.total(other_week) == 400
  })
}

test "returns stand for the summonses that will never come back too" {
  with_server(() => {
    office = open_office()
    history = mailing_with("a", "2027-02-15", 100, (20, 10, 10, 40))
    expect office.set_area("a", 5_000, 1_000) == 204 and office.send([history]).status() == 204
    expect office.request(next_week, 40) == 204 and office.order(100).status() == 201

    expect office.report(1, [("a", (20, 0, 0, 10))]) == 204
    expect office.summary() == "covered: a 100+13; 174/5 of 40/1"
    expect office.report(1, [("a", (60, 0, 0, 30))]) == 204
    expect office.summary() == "covered: a 100+25; 30/1 of 40/1"
  })
}

test "returns are taken to be an even mix, so early undeliverables call for a top-up" {
  with_server(() => {
    office = county()
    expect office.order(400).status() == 201
    expect office.report(1, [("north", (90, 0, 0, 0)), ("south", (10, 0, 0, 0))]) == 204
    expect office.summary() == "covered: north 300+60, south 100+20; 120/1 of 150/1"
  })
}

test "an open order whose returns have dried up stays covered until it's closed" {
  with_server(() => {
    office = county()
    expect office.order(400).status() == 201
    expect office.report(1, [("north", (0, 0, 0, 10)), ("south", (0, 0, 0, 10))]) == 204
    expect office.summary() == "covered: north 300+0, south 100+0; 160/1 of 160/1"
    expect office.total() == 0

    expect office.report(1, [], is_closed: true) == 204
    expect office.summary() == "short: north 300+300, south 100+200; 20/1 of 525/4"
  })
}

test "an area's returns replace its last ones, even after its week has begun" {
  with_server(() => {
    office = county()
    expect office.order(400).status() == 201 and office.report(1, low_returns()) == 204
    skip(day * 7)
    expect office.report(1, [("south", (1, 2, 3, 94))], is_closed: true) == 204
    expect office.get(week_orders).json_at("items.0")
      == `{"number":1,"closed":true,"total":400,"areas":{"north":`
        + `{"summonses":300,"undeliverable":120,"disqualified":30,"excused":20,"qualified":30},`
        + `"south":{"summonses":100,"undeliverable":1,"disqualified":2,"excused":3,"qualified":94}}}`
    expect office.get("yields").int_at("areas.1.qualified") == 169

    expect office.report(1, [("south", (1, 2, 3, 4))], is_closed: true) == 204
    expect office.get("yields").int_at("areas.1.qualified") == 79
  })
}

// Returns whether the week's first order is closed, and each area's returns on it.
fn Office.first_returns(self) -> (Bool, Back, Back) {
  reply = @get(week_orders)
  is_closed = reply.json_at("items.0.closed") == "true"
  (is_closed, back_from(reply, 0, "north"), back_from(reply, 0, "south"))
}

// The week's 400 are ordered, and each area's low returns are recorded by a request of their own.
fn reported_apart(is_at_once: Bool = false) -> Office {
  (office, low) = (county(), low_returns())
  expect office.order(400).status() == 201
  statuses = if is_at_once {
    tasks.map_index(2, i => office.report(1, [low[i]]))
  } else {
    low.map(area => office.report(1, [area]))
  }

  expect statuses == [204, 204]
  office
}

test "one clerk's returns leave another's alone, even if they're sent at once" {
  with_server(() => {
    office = reported_apart(is_at_once: each(false, true))
    expect office.first_returns() == (false, (120, 30, 20, 30), (10, 5, 5, 60))
    expect office.summary() == "covered: north 300+41, south 100+13; 130/1 of 150/1"
    expect office.total() == 54
  })
}

test "an order keeps its returns as it's closed and reopened" {
  with_server(() => {
    (office, other_week) = (reported_apart(), "2027-03-15")
    expect office.request(other_week, 150) == 204 and office.report(1, [], is_closed: true) == 204
    expect office.first_returns() == (true, (120, 30, 20, 30), (10, 5, 5, 60))
    yields = office.get("yields")
    expect yields.int_at("areas.0.qualified") == 55 and yields.int_at("areas.0.mailed") == 400
    expect yields.int_at("areas.1.qualified") == 135 and yields.int_at("areas.1.mailed") == 200
    expect office.summary().starts_with("covered: north 300+167, south 100+55; 90/1 of ")
    expect office.summary(other_week).starts_with("covered: north 0+414, south 0+138;")

    expect office.report(1, []) == 204 and office.total() == 54 and office.total(other_week) == 400
  })
}

test "four zeros clear an area's returns, and no other's" {
  with_server(() => {
    office = reported_apart()
    expect office.report(1, [("north", (1, 0, 0, 0)), ("south", (101, 0, 0, 0))]) == 400
    expect office.first_returns() == (false, (120, 30, 20, 30), (10, 5, 5, 60))

    expect office.report(1, [("north", (0, 0, 0, 0))]) == 204
    expect office.first_returns() == (false, (0, 0, 0, 0), (10, 5, 5, 60))
    expect office.total() == 0 and office.cancel(1) == "409 has_returns"
    expect office.report(1, [("south", (0, 0, 0, 0))]) == 204 and office.cancel(1) == "204"
  })
}

test "one area's bad returns refuse them all, and the reply says which" {
  with_server(() => {
    office = county()
    expect office.order(400).status() == 201 and office.set_area("west", 1, 1) == 204
    path = "{office.court}/{week_orders}/1/returns"
    refused: List<(Str, Back)> = [
      ("south", (101, 0, 0, 0)),
      ("south", (25, 25, 25, 26)),
      ("south", (-1, 0, 0, 0)),
      ("east", (1, 0, 0, 0)),
      ("west", (0, 0, 0, 0)),
    ]
    for bad in refused {
      reply = office.client.put(path, returns_body(true, [("north", (1, 1, 1, 1)), bad]))
      expect reply.status() == 400 and reply.contains(bad.0)
    }

    for body in [
      `{"closed":true}`,
      `{"areas":{}}`,
      `{"closed":true,"areas":{"south":{"excused":1}}}`,
    ] {
      expect office.client.put(path, body).status() == 400
    }

    twice = returns_body(false, low_returns()).replace("north", "south").replace("120", "1")
    expect office.client.put(path, twice).status() == 400
    for code in ["", "\u{0}\n", "x".repeat(100_000)] {
      expect office.report(1, [(code, (0, 0, 0, 0))]) == 400
    }

    expect office.get(week_orders).json_at("items") == "[{first_order}]"
    expect office.report(9, low_returns()) == 404
  })
}

test "an order can't be canceled while it's closed or has a return of any kind" {
  with_server(() => {
    office = county()
    expect office.order(400).status() == 201
    for back in [(1, 0, 0, 0), (0, 1, 0, 0), (0, 0, 1, 0), (0, 0, 0, 1)] {
      expect office.report(1, [("south", back)]) == 204 and office.cancel(1) == "409 has_returns"
    }

    expect office.report(1, no_returns(), is_closed: true) == 204
    expect office.cancel(1) == "409 has_returns"
    expect office.report(1, []) == 204 and office.cancel(1) == "204"
  })
}
