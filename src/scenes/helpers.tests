// What the scenes share: the requests that people send, README.md's court, and passing time.
import csv
import json
import time
import server/scenarios { Reply, TestClient, as_user, day, kill, start, wait }
import ../forecasts
import ../main { admin_token }

// ## Accounts and courts

pub fn with_token(name: Str, token: Str) -> TestClient {
  as_user(name).with_header("authorization", "Bearer {token}")
}

pub fn admin() -> TestClient { with_token("admin", admin_token) }

pub fn add_account(name: Str, role: Str = "member") -> (Int, TestClient) {
  body = json.object().text("name", name).text("role", role).finish()
  id = admin().post("/accounts", body).int_at("id")
  (id, with_token(name, admin().post("/accounts/{id}/token", "").text_at("token")))
}

// Returns the court's path.
pub fn add_court(name: Str) -> Text {
  "/courts/{admin().post("/courts", json.object().text("name", name).finish()).int_at("id")}"
}

pub fn set_duty(court: Str, account: Int, duty: Str) -> Reply {
  admin().put("{court}/members/{account}", json.object().text("duty", duty).finish())
}

pub fn hire(court: Str, name: Str, duty: Str) -> TestClient {
  (id, client) = add_account(name)
  expect set_duty(court, id, duty).status() == 204
  client
}

// A court, and its administrator.
pub data Office { court: Text, client: TestClient }

pub fn open_office(name: Str = "ann") -> Office {
  court = add_court("{name}'s court")
  Office { court, client: hire(court, name, "administrator") }
}

pub fn Office.get(self, path: Str) -> Reply { @client.get("{@court}/{path}") }

pub fn Office.delete(self, path: Str) -> Int { @client.delete("{@court}/{path}").status() }

// Returns the status, and after it the code of a refusal.
pub fn outcome(reply: Reply) -> Text {
  if reply.status() == 409 { "409 {reply.text_at("code")}" } else { "{reply.status()}" }
}

// ## Areas, mailings and headcounts

pub fn Office.set_area(
  self,
  code: Str,
  population: Int,
  addresses: Int,
  name: Str = "Somewhere",
) -> Int {
  body = json.object()
    .text("name", name)
    .int("population", population)
    .int("eligible_addresses", addresses)
  @client.put("{@court}/areas/{code}", body.finish()).status()
}

// Undeliverable, disqualified, excused and qualified.
pub type Back = (Int, Int, Int, Int)

pub fn mailing_with(area: Str, week: Str, mailed: Int, back: Back) -> Text {
  (undeliverable, disqualified, excused, qualified) = back
  json.object()
    .text("area", area)
    .text("week", week)
    .int("mailed", mailed)
    .int("undeliverable", undeliverable)
    .int("disqualified", disqualified)
    .int("excused", excused)
    .int("qualified", qualified)
    .finish()
}

// Of its summonses, one is undeliverable, two are disqualified and three are excused.
pub fn mailing(area: Str, week: Str, mailed: Int, qualified: Int) -> Text {
  mailing_with(area, week, mailed, (1, 2, 3, qualified))
}

pub fn Office.send(self, batch: [Text]) -> Reply {
  @client.post("{@court}/mailings", `{"mailings":[` + batch.join(",") + "]}")
}

pub fn Office.record(self, area: Str, week: Str, mailed: Int, qualified: Int) -> Int {
  @send([mailing(area, week, mailed, qualified)]).status()
}

pub fn Office.request(self, week: Str, headcount: Int) -> Int {
  @client.put("{@court}/weeks/{week}", json.object().int("headcount", headcount).finish()).status()
}

pub const next_week: Str = "2027-03-08"

// README.md's court, in whose history every summons came back. Three summonses go north for each
// that goes south, and the four bring one and a half jurors.
pub fn county(name: Str = "ann") -> Office {
  office = open_office(name)
  expect office.set_area("north", 30_000, 600, "North {name}") == 204
  expect office.set_area("south", 10_000, 300, "South {name}") == 204
  history = [
    mailing_with("north", "2027-02-15", 100, (30, 20, 25, 25)),
    mailing_with("south", "2027-02-15", 100, (10, 5, 10, 75)),
  ]
  expect office.send(history).status() == 204 and office.request(next_week, 150) == 204
  office
}

// ## Plans

pub fn Office.plan(self, week: Str = next_week) -> Reply { @get("weeks/{week}/plan") }

pub fn Office.total(self, week: Str = next_week) -> Int { @plan(week).int_at("plan.total") }

// Returns the plan's status, each area's ordered summonses and top-up, and both expectations.
pub fn Office.summary(self, week: Str = next_week) -> Text {
  plan = json.decode<forecasts.Forecast>(@plan(week).body).plan
  lines = plan.areas.map((code, line) => "{code} {line.ordered}+{line.summonses}").join(", ")
  "{plan.status.name}: {lines}; {plan.expected_from_orders} of {plan.expected_qualified}"
}

data SheetRow is csv.Csv {
  week: Text,
  area: Text,
  name: Text,
  summonses: Int,
  week_status: Text,
  limit: Text,
}

pub fn Office.sheet(self, week: Str = next_week) -> List<Text> {
  csv.decode<SheetRow>(@get("weeks/{week}/plan.csv").body, ',').map(row => {
    "{row.week}|{row.area}|{row.name}|{row.summonses}|{row.week_status}|{row.limit}"
  })
}

// ## Orders

pub const week_orders: Str = "weeks/2027-03-08/orders"

pub const first_order: Text = `{"number":1,"closed":false,"total":400,"areas":{`
  + `"north":{"summonses":300,"undeliverable":0,"disqualified":0,"excused":0,"qualified":0},`
  + `"south":{"summonses":100,"undeliverable":0,"disqualified":0,"excused":0,"qualified":0}}}`

// `bundle` is JSON, so that it can be something other than a whole number.
pub fn Office.order(self, total: Int, week: Str = next_week, bundle: Str? = none) -> Reply {
  extra = if bundle is some(size) { ",\"bundle\":{size}" } else { "" }
  @client.post("{@court}/weeks/{week}/orders", "\{\"total\":{total}{extra}}")
}

// Returns a new order's number, each area's summonses, and its total.
pub fn placed(reply: Reply) -> Text {
  expect reply.status() == 201
  lines = json.decode<Map<Text, json.RawJson>>(reply.json_at("areas"))
    .keys()
    .map(code => { "{code} {reply.int_at("areas.{code}.summonses")}" })
  "{reply.int_at("number")}: {lines.join(", ")}; {reply.int_at("total")}"
}

pub fn Office.cancel(self, number: Int, week: Str = next_week) -> Text {
  outcome(@client.delete("{@court}/weeks/{week}/orders/{number}"))
}

data OrderSheetRow is csv.Csv { week: Text, order: Int, area: Text, name: Text, summonses: Int }

pub fn Office.order_sheet(self, number: Int, week: Str = next_week) -> List<Text> {
  csv.decode<OrderSheetRow>(@get("weeks/{week}/orders/{number}/sheet.csv").body, ',').map(row => {
    "{row.week}|{row.order}|{row.area}|{row.name}|{row.summonses}"
  })
}

pub fn returns_body(is_closed: Bool, returns: [(Str, Back)]) -> Text {
  var by_code = json.object()
  for (code, (undeliverable, disqualified, excused, qualified)) in returns {
    counts = json.object()
      .int("undeliverable", undeliverable)
      .int("disqualified", disqualified)
      .int("excused", excused)
      .int("qualified", qualified)
    by_code = by_code.object(code, counts)
  }

  json.object().put("closed", is_closed).object("areas", by_code).finish()
}

pub fn Office.report(
  self,
  number: Int,
  returns: [(Str, Back)],
  is_closed: Bool = false,
  week: Str = next_week,
) -> Int {
  path = "{@court}/weeks/{week}/orders/{number}/returns"
  @client.put(path, returns_body(is_closed, returns)).status()
}

pub fn low_returns() -> List<(Str, Back)> {
  [("north", (120, 30, 20, 30)), ("south", (10, 5, 5, 60))]
}

pub fn no_returns() -> List<(Str, Back)> { [("north", (0, 0, 0, 0)), ("south", (0, 0, 0, 0))] }

// Returns an area's returns on one of the orders in a list.
pub fn back_from(listed: Reply, index: Int, code: Str) -> Back {
  line = "items.{index}.areas.{code}"
  (
    listed.int_at("{line}.undeliverable"),
    listed.int_at("{line}.disqualified"),
    listed.int_at("{line}.excused"),
    listed.int_at("{line}.qualified"),
  )
}

// ## Time

// Time passes quickest while the server is off.
pub fn skip(span: Duration) {
  kill()
  wait(span)
  start([])
}

// Returns once the pass of 02:00 on Tuesday has ended.
pub fn pass_the_night() {
  skip(17h)
  wait(15s)
}

pub fn pass_another_night() {
  skip(day)
  wait(15s)
}

// Only a saved plan can be older than the request for it.
pub fn Office.is_saved(self, week: Str = next_week) -> Bool {
  wait(1s)
  asked_at = Clock.now()
  (time.parse(@plan(week).text_at("computed_at")) else panic("a time")) < asked_at - 500ms
}
