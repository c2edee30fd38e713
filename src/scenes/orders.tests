// Ordering a plan, canceling an order, and an order's sheet.
import tasks
import server/scenarios { day }
import ../main { with_server }
import ./helpers {
  Office, county, first_order, mailing_with, next_week, outcome, pass_the_night, placed, skip,
  week_orders,
}

with scenarios

test "a plan is ordered by its total, and then there's nothing more to mail" {
  with_server(() => {
    office = county()
    if each(true, false) { pass_the_night() }
    expect outcome(office.order(399)) == "409 plan_changed"
    expect outcome(office.order(0)) == "409 plan_changed"
    expect office.get(week_orders).json_at("items") == "[]"

    reply = office.order(400)
    expect reply.status() == 201 and reply.body.trim() == first_order
    expect office.get(week_orders).json_at("items") == "[{first_order}]"
    expect office.summary() == "covered: north 300+0, south 100+0; 150/1 of 150/1"
    expect office.total() == 0
    expect outcome(office.order(400)) == "409 plan_changed"
    expect outcome(office.order(0)) == "409 nothing_to_mail"
  })
}

test "only a plan's total is compared, so an order has the areas' counts as they now are" {
  with_server(() => {
    office = county()
    expect office.summary() == "covered: north 0+300, south 0+100; 0/1 of 150/1"
    expect office.set_area("north", 10_000, 600) == 204
    expect office.set_area("south", 30_000, 300) == 204 and office.request(next_week, 250) == 204
    expect placed(office.order(400)) == "1: north 100, south 300; 400"
  })
}

test "only an upcoming week that has a headcount can be ordered" {
  with_server(() => {
    office = county()
    expect office.order(400, "2027-03-15").status() == 404
    expect office.get("weeks/2027-03-15/orders").status() == 404
    skip(day * 7)
    for total in [399, 400] { expect outcome(office.order(total)) == "409 week_begun" }
    expect outcome(office.order(400, "2027-03-01")) == "409 week_begun"
  })
}

test "of twenty clerks who order a plan at once, just one does" {
  with_server(() => {
    office = county()
    outcomes = tasks.map_index(20, _ => outcome(office.order(400)))
    expect outcomes.count(it => it == "201") == 1
    expect outcomes.count(it => it == "409 plan_changed") == 19
    expect office.get(week_orders).json_at("items") == "[{first_order}]"
  })
}

test "a week's orders and its top-up share its addresses" {
  with_server(() => {
    office = county()
    limits = `{"north":"out_of_addresses","south":"out_of_addresses"}`
    expect office.order(400).status() == 201 and office.request(next_week, 376) == 204
    expect office.summary() == "short: north 300+300, south 100+200; 150/1 of 375/1"
    expect office.plan().json_at("plan.limiting_areas") == limits

    expect office.set_area("north", 30_000, 250) == 204
    expect office.summary() == "short: north 300+0, south 100+200; 150/1 of 300/1"
    expect office.plan().json_at("plan.limiting_areas") == limits

    expect office.request(next_week, 100) == 204
    expect office.summary() == "covered: north 300+0, south 100+0; 150/1 of 150/1"
    expect office.get(week_orders).json_at("items") == "[{first_order}]"
  })
}

test "an area that's behind catches up first, and an order leaves out those that are sent nothing" {
  with_server(() => {
    office = county()
    expect office.order(400).status() == 201 and office.set_area("east", 10_000, 500) == 204
    history = mailing_with("east", "2027-02-15", 100, (50, 0, 0, 50))
    expect office.send([history]).status() == 204 and office.request(next_week, 170) == 204
    expect office.summary() == "covered: east 0+40, north 300+0, south 100+0; 150/1 of 170/1"

    reply = office.order(40)
    expect reply.int_at("number") == 2
      and reply.json_at("areas")
        == `{"east":{"summonses":40,"undeliverable":0,"disqualified":0,"excused":0,"qualified":0}}`
    page = office.get("{week_orders}?limit=1")
    expect page.json_at("items") == "[{first_order}]"
    expect office.get("{week_orders}?after={page.text_at("next")}").json_at("items")
      == "[{reply.body.trim()}]"
  })
}

test "a week keeps its headcount, and an area stays, for as long as they have orders" {
  with_server(() => {
    office = county()
    expect office.set_area("new", 10_000, 500) == 204 and office.set_area("tiny", 1, 1) == 204
    expect office.order(500).status() == 201 and office.request("2027-03-15", 1) == 204
    for path in ["weeks/{next_week}", "areas/new", "areas/north"] {
      expect outcome(office.client.delete("{office.court}/{path}")) == "409 has_orders"
    }

    expect office.delete("areas/tiny") == 204 and office.delete("weeks/2027-03-15") == 204
  })
}

test "a canceled order is wanted again, and its number is never reused" {
  with_server(() => {
    office = county()
    expect office.order(400).status() == 201
    if each(true, false) { pass_the_night() }
    expect office.cancel(1) == "204" and office.cancel(1) == "404"
    expect office.summary() == "covered: north 0+300, south 0+100; 0/1 of 150/1"
    expect office.order(400).int_at("number") == 2 and office.cancel(2) == "204"

    expect office.delete("weeks/{next_week}") == 204 and office.request(next_week, 150) == 204
    expect office.order(400).int_at("number") == 3
    expect office.request("2027-03-15", 150) == 204
    expect office.order(400, "2027-03-15").int_at("number") == 1
    expect office.cancel(1, "2027-03-15") == "204" and office.total() == 0
  })
}

test "an order can be canceled once its week has begun, but not ordered again" {
  with_server(() => {
    office = county()
    expect office.order(400).status() == 201
    skip(day * 7)
    expect office.cancel(1) == "204"
    expect office.summary() == "covered: north 0+300, south 0+100; 0/1 of 150/1"
    expect outcome(office.order(400)) == "409 week_begun"
  })
}

test "an order that's retried under its key is placed once, even if it has since been canceled" {
  with_server(() => {
    office = county()
    keyed = Office {
      court: office.court,
      client: office.client.with_header("idempotency-key", "a"),
    }

    for _ in 0..2 {
      reply = keyed.order(400)
      expect reply.status() == 201 and reply.body.trim() == first_order
    }

    expect office.cancel(1) == "204" and outcome(keyed.order(400)) == "409 already_done"
    expect office.total() == 400
  })
}

test "an order's sheet has its own summonses by code, whatever has changed since" {
  with_server(() => {
    office = county()
    expect office.set_area("02134", 10_000, 500, "=Allston") == 204
    expect office.order(500).status() == 201 and office.request(next_week, 300) == 204
    expect office.order(500).status() == 201 and office.set_area("south", 1, 0, "Southside") == 204
    expect office.order_sheet(2) == [
      "2027-03-08|2|02134|'=Allston|100",
      "2027-03-08|2|north|North ann|300",
      "2027-03-08|2|south|Southside|100",
    ]

    reply = office.get("{week_orders}/1/sheet.csv")
    expect reply.header("content-type") == "text/csv; charset=utf-8"
    expect reply.header("content-disposition").contains("summonses-2027-03-08-order-1.csv")
    expect reply.body.starts_with("\u{feff}week,order,area,name,summonses\r\n")
    expect office.get("{week_orders}/3/sheet.csv").status() == 404
  })
}
