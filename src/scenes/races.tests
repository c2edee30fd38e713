// Requests that overlap, or that meet a crash or a lost reply.
import tasks
import server/scenarios { wait }
import ../main { with_server }
import ./helpers {
  county, first_order, low_returns, mailing, next_week, outcome, pass_the_night, week_orders,
}

with scenarios

// ## Races

// Starts the second call a little before or after the first, and returns what each got.
fn overlap(first: concurrent fn() -> Text, second: concurrent fn() -> Text) -> (Text, Text) {
  lead = each(-2, 0, 2, 4, 6, 8, 10)
  tasks.all(
    () => {
      wait(10ms * max(-lead, 0))
      first()
    },
    () => {
      wait(10ms * max(lead, 0))
      second()
    },
  )
}

test "a week isn't both ordered and withdrawn" {
  with_server(() => {
    office = county()
    outcomes = overlap(
      () => outcome(office.order(400)),
      () => outcome(office.client.delete("{office.court}/weeks/{next_week}")),
    )
    expect outcomes is ("201", "409 has_orders") | ("404", "204")
  })
}

test "an order that races a loss of addresses is either first or refused" {
  with_server(() => {
    office = county()
    outcomes =
      overlap(() => outcome(office.order(400)), () => "{office.set_area("north", 30_000, 0)}")
    expect outcomes is ("201" | "409 plan_changed", "204")
    expect office.total() == if outcomes.0 == "201" { 0 } else { 200 }
  })
}

test "returns that were accepted are never lost to a cancellation" {
  with_server(() => {
    office = county()
    expect office.order(400).status() == 201
    outcomes = overlap(() => "{office.report(1, low_returns())}", () => office.cancel(1))
    expect outcomes is ("204", "409 has_returns") | ("404", "204")
    expect office.total() == if outcomes.0 == "204" { 54 } else { 400 }
  })
}

test "a plan that's read as returns arrive has all of them or none, and spoils no later one" {
  with_server(() => {
    office = county()
    batch = [mailing("north", "2027-02-22", 100, 75), mailing("south", "2027-02-22", 100, 25)]

    // No yields are kept yet. The readers start at intervals, so that some span the clerk's commit.
    totals = tasks.map_index(12, i => {
      if i == 0 { expect office.send(batch).status() == 204 } else { wait(10ms * (i - 1)) }
      office.total()
    })

    expect totals.has(400) and totals[1..].has(300)
    expect totals[0] == 300 and totals.all(total => total == 400 or total == 300)
    expect office.total() == 300
  })
}

// ## Failures

test "whatever fails, a plan follows the history that was saved" {
  set_time_limit(5m)
  with_server(() => {
    office = county()
    pass_the_night()
    expect office.is_saved() and office.get("yields").int_at("areas.0.mailed") == 100

    reply = simulate(() => office.send([mailing("north", "2027-02-22", 100, 75)]))
    is_recorded = office.get("mailings").int_at("items.size") == 3
    expect is_recorded or reply.end is not :status(204)
    expect office.total() == if is_recorded { 267 } else { 400 }
  })
}

test "whatever fails, an order is placed whole or not at all, and trying again doesn't double it" {
  set_time_limit(5m)
  with_server(() => {
    office = county()
    reply = simulate(() => office.order(400))
    is_placed = office.get(week_orders).int_at("items.size") == 1
    expect is_placed or reply.end is not :status(201)
    expect outcome(office.order(400)) == if is_placed { "409 plan_changed" } else { "201" }
    expect office.get(week_orders).json_at("items") == "[{first_order}]" and office.total() == 0
  })
}
