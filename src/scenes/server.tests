// The server as a whole: its settings, its health, its refusals and upgrading its database.
import sql
import server/scenarios { anonymous, run_command, start }
import ../main { admin_token, with_older_database, with_server, with_server_off }
import ./helpers { Office, admin, county, outcome, with_token }
import ./other_program { bypass_server }

with scenarios

// ## Starting

test "the server doesn't start with a bad setting, and names it" {
  token = "ADMIN_TOKEN={admin_token}"
  cases: List<(Str, List<Str>)> = [
    ("ADMIN_TOKEN", []),
    ("ADMIN_TOKEN", ["ADMIN_TOKEN=0123456789abcde"]),  // 15 bytes
    ("REFRESH_HOUR", [token, "REFRESH_HOUR=24"]),
    ("TIME_ZONE", [token, "TIME_ZONE=Mars/Olympus"]),
  ]
  (name, variables) = cases[each(0..cases.size)]
  with_server_off(variables, () => {
    ended = run_command("")
    expect ended.exit_code == 2 and ended.stderr.contains(name)
  })
}

test "the server starts with an ADMIN_TOKEN of 16 bytes, and anyone may ask whether it's up" {
  with_server(() => {
    start(["ADMIN_TOKEN=0123456789abcdef"])
    expect with_token("admin", "0123456789abcdef").get("/courts").status() == 200
    expect anonymous().get("/healthz").status() == 200
  })
}

// ## Refusals

test "a refusal to remove an area, to plan far ahead or to reuse a court's name has its code" {
  with_server(() => {
    office = county()
    expect outcome(office.client.delete("{office.court}/areas/north")) == "409 has_mailings"
    expect outcome(admin().post("/courts", `{"name":"ann's court"}`)) == "409 name_taken"

    // That's 261 weeks after this one.
    reply = office.client.put("{office.court}/weeks/2032-03-01", `{"headcount":5}`)
    expect reply.status() == 400 and reply.text_at("code") == "too_far_ahead"
  })
}

test "a batch may have 1 MiB, and any other body 64 KiB" {
  with_server(() => {
    office = county()
    expect office.send([" ".repeat(1 << 20)]).status() == 413
    expect office.set_area("north", 1, 1, " ".repeat(65_536)) == 413
    expect admin().post("/courts", " ".repeat(65_537)).status() == 413
  })
}

// ## Upgrades

const older_rows: Sql = """
  insert into court (name) values ('Superior');
  insert into membership values (1, 1, 'clerk');
  insert into area values (1, 'a', 'A', 9, 20);
  insert into mailing values (1, 'a', '2027-02-15', 8, 1, 1, 2, 4);
  insert into request values (1, '2027-03-08', 5);
  insert into saved_plan select 1, '2027-03-08', history_version, areas_version, 5,
    '\{"week":"2027-03-08","computed_at":"2027-03-01T02:00:00Z","plan":\{"headcount":5,
      "status":"covered","total":10,"expected_qualified":"5/1","expected_qualified_rounded_down":5,
      "limiting_areas":\{},"areas":\{"a":\{"name":"A","population":9,"eligible_addresses":20,
      "yield":\{"qualified":4,"mailed":8},"summonses":10}}}}'
  from court
  """

test "a database from before there were orders opens, and its saved plan can be read and ordered" {
  with_older_database([older_rows], () => {
    office = Office { court: "/courts/1", client: admin() }
    expect office.summary() == "covered: a 0+10; 0/1 of 5/1"

    // The upgrade puts it out of date, but its text can still be read.
    bypass_server("update saved_plan set history_version = (select history_version from court)")
    expect office.is_saved() and office.summary() == "covered: a 0+10; 0/1 of 5/1"
    expect office.order(10).status() == 201 and office.summary() == "covered: a 10+0; 5/1 of 5/1"
  })
}

const other_history: Sql = """
  alter table mailing disable trigger user;
  update mailing set qualified = 2;
  alter table mailing enable trigger user
  """

test "a plan that an older build saved from a history that's gone isn't served" {
  with_older_database([older_rows, other_history], () => {
    office = Office { court: "/courts/1", client: admin() }
    expect office.summary() == "covered: a 0+20; 0/1 of 5/1"
  })
}
