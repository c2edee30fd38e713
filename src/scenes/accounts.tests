// Accounts, their tokens, courts, and what each duty may do.
import sql
import server/scenarios { anonymous, start }
import ../main { admin_token, with_older_database, with_server }
import ./helpers {
  Office, add_account, add_court, admin, county, hire, low_returns, next_week, open_office, outcome,
  set_duty, week_orders, with_token,
}
import ./other_program { bypass_server }

with scenarios

// ## Accounts and tokens

test "only staff hand out tokens, and a new token ends the last one" {
  with_server(() => {
    (_, ann) = add_account("ann")
    expect ann.post("/accounts/2/token", "").status() == 403
    expect anonymous().post("/accounts/2/token", "").status() == 401
    expect admin().post("/accounts/2/token", "").status() == 201
    expect ann.post("/accounts/2/token", "").status() == 401
  })
}

test "account 1 can't be given a token" {
  with_server(() => {
    ((_, ann), (_, bo)) = (add_account("Ann"), add_account("Bo", "staff"))
    for staff in [admin(), bo] {
      expect outcome(staff.post("/accounts/1/token", "")) == "409 uses_admin_token"
    }

    expect ann.post("/accounts/1/token", "").status() == 403
    expect admin().get("/courts").status() == 200
  })
}

const older_tokens: Sql = """
  insert into account (name, role) values ('Ann', 'member');
  update account set token_hash = sha256(('an older token for ' || name)::bytea)
  """

test "a token that an older build issued for account 1 is refused, and the others' still work" {
  with_older_database([older_tokens], () => {
    expect with_token("Ann", "an older token for Ann").get("/courts").status() == 200
    expect with_token("thief", "an older token for admin").get("/courts").status() == 401
  })
}

type AccountId = Int where 1 <= it <= 3

// A token may be stored by an older build, a restored backup or another program.
type TokenStep = ask_for(AccountId) | store_for(AccountId) | change_setting
type TokenSteps = List<TokenStep> where it.size <= 6

test "whatever tokens there have been, only today's ADMIN_TOKEN signs in as account 1" (
  steps: TokenSteps,
) {
  set_time_limit(5m)
  with_server(() => {
    _ = (add_account("Ann"), add_account("Bo", "staff"))
    court = add_court("Superior")
    expect set_duty(court, 1, "clerk").status() == 204  // Only account 1 can read its members.

    var setting: Text = admin_token, tokens: List<Text> = [admin_token]
    last: List<TokenStep> = [:ask_for(1), :store_for(1), :change_setting]
    for i, step in steps + last {
      token = "the token of step number {i}"
      match step {
        :ask_for(id) => {
          reply = with_token("admin", setting).post("/accounts/{id}/token", "")
          if reply.status() == 201 { tokens.push(reply.text_at("token")) }
        }
        :store_for(id) => {
          bypass_server(
            "update account set token_hash = sha256({token}::text::bytea) where id = {id}"
          )
          tokens.push(token)
        }
        :change_setting => {
          start(["ADMIN_TOKEN={token}"])
          setting = token
          tokens.push(token)
        }
      }

      for known in tokens {
        expect (with_token("someone", known).get("{court}/members").status() == 200)
          == (known == setting)
      }
    }
  })
}

test "only staff list the accounts, and see just their ids, names and roles" {
  with_server(() => {
    ((_, ann), (_, bo)) = (add_account("Ann"), add_account("Bo", "staff"))
    first_two = `{"id":1,"name":"admin","role":"staff"},{"id":2,"name":"Ann","role":"member"}`
    third = `{"id":3,"name":"Bo","role":"staff"}`
    for staff in [admin(), bo] {
      expect staff.get("/accounts").json_at("items") == "[{first_two},{third}]"
    }

    page = bo.get("/accounts?limit=2")
    expect page.json_at("items") == "[{first_two}]"
    expect bo.get("/accounts?after={page.text_at("next")}").json_at("items") == "[{third}]"
    expect ann.get("/accounts").status() == 403 and anonymous().get("/accounts").status() == 401
  })
}

// ## Courts and duties

test "only staff add a court, and each has its own name" {
  with_server(() => {
    expect add_account("ann").1.post("/courts", `{"name":"Superior"}`).status() == 403
    expect admin().post("/courts", `{"name":"Superior"}`).status() == 201
    expect admin().post("/courts", `{"name":"Superior"}`).status() == 409
    expect admin().post("/courts", `{"name":""}`).status() == 400
  })
}

test "only staff give someone a duty" {
  with_server(() => {
    court = add_court("Superior")
    ann = hire(court, "ann", "clerk")
    expect ann.put("{court}/members/2", `{"duty":"administrator"}`).status() == 403
    expect set_duty(court, 2, "scheduler").status() == 204
    expect ann.get("{court}/members").text_at("items.0.duty") == "scheduler"
    expect set_duty(court, 2, "judge").status() == 400
    expect set_duty(court, 9, "clerk").status() == 404
    expect set_duty("/courts/9", 2, "clerk").status() == 404
  })
}

test "clerks keep the records, and schedulers set the headcounts" {
  with_server(() => {
    court = add_court("Superior")
    clerk = Office { court, client: hire(court, "ann", "clerk") }
    scheduler = Office { court, client: hire(court, "bo", "scheduler") }
    expect clerk.set_area("a", 9, 4) == 204 and scheduler.set_area("a", 9, 4) == 403
    expect clerk.record("a", "2027-02-22", 9, 1) == 204
    expect scheduler.record("a", "2027-02-22", 9, 1) == 403
    expect scheduler.delete("mailings/a/2027-02-22") == 403 and scheduler.delete("areas/a") == 403
    expect scheduler.request("2027-03-08", 5) == 204 and clerk.request("2027-03-08", 5) == 403
    expect clerk.delete("weeks/2027-03-08") == 403
  })
}

test "clerks change orders, any member reads them, and nobody else does either" {
  with_server(() => {
    court = county().court
    clerk = Office { court, client: hire(court, "cy", "clerk") }
    scheduler = Office { court, client: hire(court, "di", "scheduler") }
    outsider = Office { court, client: open_office("bo").client }
    expect clerk.order(400).status() == 201 and scheduler.request(next_week, 300) == 204
    for (office, read, change) in [(scheduler, 200, 403), (outsider, 404, 404)] {
      expect office.get(week_orders).status() == read
      expect office.get("{week_orders}/1/sheet.csv").status() == read
      expect office.order(400).status() == change and office.report(1, low_returns()) == change
      expect office.cancel(1) == "{change}"
    }

    expect clerk.report(1, []) == 204 and clerk.cancel(1) == "204"
  })
}
