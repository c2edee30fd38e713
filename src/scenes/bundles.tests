// Orders that are rounded up to the print shop's bundles.
import tasks
import server/scenarios
import ../main { with_server }
import ./helpers {
  Back, Office, county, first_order, low_returns, next_week, outcome, pass_another_night,
  pass_the_night, placed, week_orders,
}

with scenarios

test "an order fills its bundles, and later plans count them until it's canceled" {
  with_server(() => {
    office = county()
    has_nights = each(true, false)
    if has_nights { pass_the_night() }

    order = `{"number":1,"closed":false,"total":440,"areas":{`
      + `"north":{"summonses":320,"undeliverable":0,"disqualified":0,"excused":0,"qualified":0},`
      + `"south":{"summonses":120,"undeliverable":0,"disqualified":0,"excused":0,"qualified":0}}}`
    reply = office.order(400, bundle: "40")
    expect reply.status() == 201 and reply.body.trim() == order
    expect office.get(week_orders).json_at("items") == "[{order}]"
    expect office.order_sheet(1)
      == ["2027-03-08|1|north|North ann|320", "2027-03-08|1|south|South ann|120"]
    if has_nights { pass_another_night() }

    expect office.summary() == "covered: north 320+0, south 120+0; 170/1 of 170/1"
    expect office.total() == 0
    expect outcome(office.order(400, bundle: "40")) == "409 plan_changed"
    expect outcome(office.order(0, bundle: "40")) == "409 nothing_to_mail"

    expect office.cancel(1) == "204"
    expect office.summary() == "covered: north 0+300, south 0+100; 0/1 of 150/1"
    expect placed(office.order(400)) == "2: north 300, south 100; 400"
  })
}

test "a count that already fills its bundles stays as it is" {
  with_server(() => {
    expect county().order(400, bundle: each("50", "1")).body.trim() == first_order
  })
}

test "an order in bundles gives the plan's own total, and a size from 1 to 1,000" {
  with_server(() => {
    office = county()
    expect outcome(office.order(440, bundle: "40")) == "409 plan_changed"
    for size in ["0", "-5", "1001", "2.5", `"40"`, "null", "true", "[40]", "9".repeat(30)] {
      for total in [400, 399] { expect office.order(total, bundle: size).status() == 400 }
      expect office.order(400, "2027-03-01", bundle: size).status() == 400  // It has begun.
    }

    expect office.get(week_orders).json_at("items") == "[]"
    expect office.order(400).body.trim() == first_order
    expect office.order(0, bundle: "0").status() == 400  // There's nothing to mail.
  })
}

test "an order in bundles is placed once under its key, which no other size can use" {
  with_server(() => {
    office = county()
    keyed = Office { ..office, client: office.client.with_header("idempotency-key", "a") }
    for _ in 0..2 {
      expect placed(keyed.order(400, bundle: "40")) == "1: north 320, south 120; 440"
    }

    expect outcome(keyed.order(400, bundle: "50")) == "409 key_reused"
    expect outcome(keyed.order(400, bundle: "0")) == "400"
  })
}

test "a top-up is rounded by itself, whatever was ordered before" {
  with_server(() => {
    office = county()
    expect office.order(400).status() == 201 and office.report(1, low_returns()) == 204
    expect office.summary() == "covered: north 300+41, south 100+13; 130/1 of 150/1"
    expect placed(office.order(54, bundle: "40")) == "2: north 80, south 40; 120"
    expect office.summary() == "covered: north 380+0, south 140+0; 180/1 of 180/1"
    expect office.total() == 0
  })
}

test "shares run on from the extra summonses, and an area that's sent nothing gets no bundle" {
  with_server(() => {
    office = county()
    expect office.order(400, bundle: "40").status() == 201 and office.request(next_week, 180) == 204
    expect office.summary() == "covered: north 320+40, south 120+0; 170/1 of 180/1"
    expect placed(office.order(40, bundle: "25")) == "2: north 50; 50"
    expect office.summary() == "covered: north 370+0, south 120+0; 365/2 of 365/2"
  })
}

test "an order's returns and the court's yields go by its rounded counts" {
  with_server(() => {
    office = county()
    expect office.order(400, bundle: "40").status() == 201
    expect office.report(1, [("south", (31, 0, 0, 90))]) == 400
    returns: List<(Str, Back)> = [("north", (240, 0, 0, 80)), ("south", (30, 0, 0, 90))]
    expect office.report(1, returns, is_closed: true) == 204

    yields = office.get("yields")
    expect yields.int_at("areas.0.qualified") == 105 and yields.int_at("areas.0.mailed") == 420
    expect yields.int_at("areas.1.qualified") == 165 and yields.int_at("areas.1.mailed") == 220
  })
}

test "a bundle is filled only as far as its area has addresses" {
  with_server(() => {
    office = county()
    for (addresses, order) in [
      (100, "1: north 320, south 100; 420"),
      (119, "2: north 320, south 119; 439"),
      (120, "3: north 320, south 120; 440"),
      (121, "4: north 320, south 120; 440"),
    ] {
      expect office.set_area("south", 10_000, addresses) == 204
      reply = office.order(400, bundle: "40")
      expect placed(reply) == order and office.cancel(reply.int_at("number")) == "204"
    }

    expect placed(office.order(400, bundle: "1000")) == "5: north 600, south 121; 721"
  })
}

test "the week's earlier orders use up those addresses too" {
  with_server(() => {
    office = county()
    expect office.order(400).status() == 201 and office.report(1, low_returns()) == 204
    expect placed(office.order(54, bundle: "250")) == "2: north 250, south 200; 450"

    expect office.request(next_week, 400) == 204
    expect placed(office.order(50, bundle: "40")) == "3: north 50; 50"
    expect office.summary() == "short: north 600+0, south 300+0; 355/1 of 355/1"
  })
}

test "of twenty clerks who order in different bundles at once, just one does" {
  with_server(() => {
    office = county()
    replies = tasks.map_index(20, i => office.order(400, bundle: "{30 + i}"))
    expect replies.count(reply => outcome(reply) == "409 plan_changed") == 19
    for i, reply in replies {
      if reply.status() != 201 { continue }
      expect reply.int_at("total") == 300.round_up(30 + i) + 100.round_up(30 + i)
      expect office.get(week_orders).json_at("items") == "[{reply.body.trim()}]"
    }

    expect replies.any(reply => reply.status() == 201) and office.total() == 0
  })
}
