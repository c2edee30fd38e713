// What a court enters: its areas, its past mailings and its headcounts.
import tasks
import server/scenarios { day }
import ../main { with_server, with_settings }
import ./helpers { mailing, open_office, outcome, skip }
import ./other_program { bypass_server }

with scenarios

// ## Areas

test "an area is added, changed and removed" {
  with_server(() => {
    office = open_office()
    expect office.set_area("02134", 900, 400) == 204 and office.set_area("02134", 950, 0) == 204
    expect office.get("areas").json_at("items")
      == `[{"code":"02134","name":"Somewhere","population":950,"eligible_addresses":0}]`
    expect office.delete("areas/02134") == 204 and office.delete("areas/02134") == 404
  })
}

test "an area's numbers and code have to make sense" {
  with_server(() => {
    office = open_office()
    expect office.set_area("a", 0, 0) == 400 and office.set_area("a", 10, -1) == 400
    expect office.set_area("a", 100_000_001, 1) == 400
    expect office.set_area("=1+1", 10, 1) == 404 and office.set_area("-1", 10, 1) == 404
    expect office.get("areas").int_at("items.size") == 0
  })
}

test "when two clerks add the last area that fits, only one does" {
  with_server(() => {
    office = open_office()
    bypass_server("insert into area select 1, n, 'x', 1, 1 from generate_series(1, 999) n")
    expect tasks.map_index(2, i => office.set_area("new{i}", 10, 5)).sorted() == [204, 409]
    expect office.set_area("7", 20, 5) == 204

    body = `{"name":"Extra","population":10,"eligible_addresses":5}`
    expect outcome(office.client.put("{office.court}/areas/extra", body)) == "409 too_many_areas"
  })
}

// ## Mailings

test "recording a mailing again replaces it" {
  with_server(() => {
    office = open_office()
    expect office.set_area("a", 900, 400) == 204 and office.set_area("b", 900, 400) == 204
    first = [mailing("b", "2027-03-01", 50, 9), mailing("a", "2027-02-22", 100, 10)]
    expect office.send(first).status() == 204 and office.record("a", "2027-02-22", 100, 94) == 204
    expect office.get("mailings").int_at("items.size") == 2
    expect office.get("mailings?area=a").json_at("items")
      == "[{mailing("a", "2027-02-22", 100, 94)}]"
    next = office.get("mailings?limit=1").text_at("next")
    expect office.get("mailings?after={next}").text_at("items.0.area") == "b"
  })
}

test "one bad mailing refuses its whole batch, and the reply says which" {
  with_server(() => {
    (office, good) = (open_office(), mailing("a", "2027-02-22", 100, 10))
    expect office.set_area("a", 900, 400) == 204
    for bad in [
      mailing("a", "2027-02-15", 100, 95),  // 101 returns
      mailing("a", "2027-02-15", 100, -1),
      mailing("a", "2027-02-16", 100, 10),  // a Tuesday
      mailing("a", "2027-03-08", 100, 10),  // next week
      mailing("b", "2027-02-15", 100, 10),
      copy good,
    ] {
      reply = office.send([copy good, bad])
      expect reply.status() == 400 and reply.contains("mailings[1]")
    }

    expect office.get("mailings").int_at("items.size") == 0
  })
}

test "an area stays for as long as it has mailings" {
  with_server(() => {
    office = open_office()
    expect office.set_area("a", 900, 400) == 204
      and office.record("a", "2027-02-22", 100, 10) == 204
    expect office.delete("areas/a") == 409
    expect office.delete("mailings/a/2027-02-15") == 404
    expect office.delete("mailings/a/2027-02-22") == 204 and office.delete("areas/a") == 204
  })
}

test "a week begins by the clocks of TIME_ZONE" {
  with_settings(["TIME_ZONE=Pacific/Honolulu"], () => {
    office = open_office()  // It's 23:00 on Sunday there.
    expect office.set_area("a", 900, 400) == 204
      and office.record("a", "2027-03-01", 100, 10) == 400
    skip(1h)
    expect office.record("a", "2027-03-01", 100, 10) == 204
  })
}

// ## Headcounts

test "a headcount is entered, changed and withdrawn" {
  with_server(() => {
    office = open_office()
    expect office.request("2027-03-15", 40) == 204 and office.request("2027-03-08", 10) == 204
    expect office.request("2027-03-15", 45) == 204
    expect office.get("weeks").json_at("items")
      == `[{"week":"2027-03-08","headcount":10},{"week":"2027-03-15","headcount":45}]`
    expect office.delete("weeks/2027-03-08") == 204 and office.delete("weeks/2027-03-08") == 404
    expect office.request("2027-03-15", -1) == 400 and office.request("2027-03-16", 5) == 404
  })
}

test "a headcount is only for an upcoming week" {
  with_server(() => {
    office = open_office()
    expect office.request("2032-02-23", 5) == 204 and office.request("2032-03-01", 5) == 400
    expect office.request("2027-03-01", 5) == 409
    skip(day * 6 + 14h)
    expect office.request("2027-03-08", 5) == 204
    skip(1h)
    expect office.request("2027-03-08", 6) == 409 and office.delete("weeks/2027-03-08") == 409
    expect office.get("weeks").int_at("items.size") == 1
    expect office.get("weeks?since=2027-03-08").int_at("items.0.headcount") == 5
  })
}
