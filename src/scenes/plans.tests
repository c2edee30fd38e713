// A court's yields, and the plans and sheets that are worked out from them.
import tasks
import server/scenarios { day, move_clock }
import ../main { with_server }
import ./helpers {
  county, low_returns, mailing, mailing_with, next_week, no_returns, open_office, placed,
}
import ./other_program { bypass_triggers }

with scenarios

// ## Yields

test "an area's yields come from all of its mailings, and from no other court's" {
  with_server(() => {
    (office, other) = (open_office(), open_office("bo"))
    for code in ["a", "b", "unmailed"] { expect office.set_area(code, 900, 400) == 204 }
    history = [
      mailing("a", "2019-01-07", 100, 10),
      mailing("a", "2027-02-22", 50, 44),
      mailing("b", "2027-02-22", 6, 0),
    ]
    expect office.send(history).status() == 204
    expect other.set_area("a", 900, 400) == 204 and other.record("a", "2027-02-22", 70, 7) == 204

    yields = office.get("yields")
    expect yields.int_at("areas.size") == 2 and yields.int_at("areas.1.mailed") == 6
    expect yields.json_at("areas.0")
      == `{"area":"a","mailed":150,"undeliverable":2,"disqualified":4,`
        + `"excused":6,"qualified":54,"not_returned":84}`
    expect other.get("yields").int_at("areas.0.mailed") == 70
  })
}

test "yields are kept until their own court's returns change" {
  with_server(() => {
    (office, other) = (open_office(), open_office("bo"))
    expect office.set_area("a", 900, 400) == 204 and other.set_area("a", 900, 400) == 204
    expect office.record("a", "2027-02-15", 100, 10) == 204
    expect office.get("yields").int_at("areas.0.qualified") == 10

    // This only shows once the history is read again.
    bypass_triggers("update mailing set qualified = 20")
    expect office.set_area("a", 950, 400) == 204 and other.record("a", "2027-02-15", 9, 1) == 204
    move_clock(day * 400)
    expect office.get("yields").int_at("areas.0.qualified") == 10

    expect office.record("a", "2027-02-22", 100, 5) == 204
    expect office.get("yields").int_at("areas.0.qualified") == 25
    expect office.delete("mailings/a/2027-02-15") == 204
    expect office.get("yields").int_at("areas.0.qualified") == 5
  })
}

test "an open order leaves the kept yields alone" {
  with_server(() => {
    office = county()
    expect office.get("yields").int_at("areas.0.excused") == 25

    // This only shows once the history is read again.
    bypass_triggers("update mailing set excused = 5")
    expect office.order(400).status() == 201 and office.report(1, low_returns()) == 204
    expect office.get("yields").int_at("areas.0.excused") == 25
    expect office.report(1, no_returns(), is_closed: true) == 204
    expect office.get("yields").int_at("areas.0.excused") == 5
  })
}

// ## Plans

test "a plan covers its headcount, with a share for each area" {
  with_server(() => {
    office = county()
    reply = office.plan()
    expect reply.text_at("week") == next_week and reply.text_at("plan.status") == "covered"
    expect reply.int_at("plan.total") == 400 and reply.text_at("plan.expected_qualified") == "150/1"
    expect reply.json_at("plan.limiting_areas") == `{}`
    expect reply.int_at("plan.areas.south.summonses") == 100
    expect reply.json_at("plan.areas.north")
      == `{"name":"North ann","population":30000,`
        + `"eligible_addresses":600,"yield":{"qualified":25,"mailed":100},"ordered":0,"summonses":300}`
    expect office.plan("2027-03-15").status() == 404
  })
}

test "a week that can't be covered is short, and names its limiting areas" {
  with_server(() => {
    office = county()
    expect office.set_area("new", 1_000, 20) == 204 and office.request(next_week, 375) == 204
    expect office.plan().text_at("plan.status") == "covered"

    expect office.request(next_week, 376) == 204
    reply = office.plan()
    expect reply.text_at("plan.status") == "short" and reply.int_at("plan.total") == 920
    expect reply.int_at("plan.expected_qualified_rounded_down") == 375
    expect reply.json_at("plan.limiting_areas")
      == `{"new":"no_history","north":"out_of_addresses","south":"out_of_addresses"}`
  })
}

test "a mailing lowers its area's yield at once, even before any of it has come back" {
  with_server(() => {
    office = county()
    expect office.send([mailing_with("north", "2027-02-22", 100, (0, 0, 0, 0))]).status() == 204
    expect office.get("yields").json_at("areas.0")
      == `{"area":"north","mailed":200,"undeliverable":30,"disqualified":20,`
        + `"excused":25,"qualified":25,"not_returned":100}`
    expect office.summary() == "covered: north 0+401, south 0+134; 0/1 of 1205/8"
  })
}

test "each clerk's next plan has their returns in it, while others record and read at once" {
  with_server(() => {
    office = county()
    for i in 0..4 { expect office.set_area("new{i}", 1_000, 20) == 204 }
    expect office.plan().status() == 200
    seen = tasks.map_index(4, i => {
      expect office.record("new{i}", "2027-02-22", 50, 10 + i) == 204
      office.plan().int_at("plan.areas.new{i}.yield.qualified")
    })

    expect seen == [10, 11, 12, 13]
  })
}

// ## Sheets

test "the print shop's sheet has a row for each area, and says when the week is short" {
  with_server(() => {
    office = county()
    reply = office.get("weeks/{next_week}/plan.csv")
    expect reply.header("content-type") == "text/csv; charset=utf-8"
    expect reply.header("content-disposition").contains("summonses-2027-03-08.csv")
    expect office.sheet()
      == ["2027-03-08|north|North ann|300|covered|", "2027-03-08|south|South ann|100|covered|"]

    expect office.request(next_week, 376) == 204
    expect office.sheet()[0] == "2027-03-08|north|North ann|600|short|out_of_addresses"
    expect office.get("weeks/2027-03-15/plan.csv").status() == 404
  })
}

test "a sheet keeps a code's zeros, and a name can't break a row or run as a formula" {
  with_server(() => {
    office = county()
    expect office.set_area("02134", 1, 0, "=1+1,\n\"Allston\"") == 204
    expect office.sheet()[0] == "2027-03-08|02134|'=1+1,\n\"Allston\"|0|covered|"
  })
}

test "a sheet has a byte-order mark, and a row for an area that an order would leave out" {
  with_server(() => {
    office = county()
    expect office.set_area("North", 45, 30) == 204
    sheet = office.get("weeks/{next_week}/plan.csv").bytes()
    expect sheet.starts_with([0xEF, 0xBB, 0xBF])
    expect sheet[3..].starts_with("week,area,name,summonses,week_status,limit\r\n")
    expect office.sheet() == [
      "2027-03-08|North|Somewhere|0|covered|",
      "2027-03-08|north|North ann|300|covered|",
      "2027-03-08|south|South ann|100|covered|",
    ]
    expect placed(office.order(400)) == "1: north 300, south 100; 400"
  })
}
