// Compares the server with a plain model, after generated changes. The model uses none of the
// server's code, and has so few values that areas often tie or run out.
import json
import server/scenarios
import ../main { with_server }
import ./helpers { Back, Office, back_from, open_office, outcome, pass_another_night }

with scenarios

// In the order of their bytes, which settles ties.
table Town | code: Str {
  first    | "Z"
  second   | "a"
  third    | "b"
}

type Residents = Int where 1 <= it <= 4
type Few = Int where 0 <= it <= 12

type Action =
  | set_area(Town, Residents, Few)
  | remove_area(Town)
  | record(Town, Bool, Few, Few)
  | remove_mailing(Town, Bool)
  | request(Few)
  | night
  | order
  | order_bundles(BundleSize)
  | report(Number, Bool, Town, Few, Few)
  | set_closed(Number, Bool)
  | cancel(Number)

type BundleSize = Int where 1 <= it <= 6
type Number = Int where 1 <= it <= 3
type Actions = List<Action> where it.size <= 8

// Its returns are `qualified`, and `others` of the three other kinds.
data PlainSent { summonses: Int, qualified: Int = 0, others: Int = 0 }
data PlainOrder { is_closed: Bool = false, lines: Map<Text, PlainSent> }
data PlainArea { population: Int, addresses: Int, mailings: Map<Text, PlainSent> = Map() }

// An area with its history, and its lines in the week's closed and open orders.
data PlainView {
  population: Int,
  addresses: Int,
  history: List<PlainSent>,
  closed: List<PlainSent>,
  open: List<PlainSent>,
}

fn PlainView.qualified(self) -> Int { @history.sum(sent => sent.qualified) }

fn PlainView.mailed(self) -> Int { @history.sum(sent => sent.summonses) }

fn PlainView.ordered(self) -> Int { (@closed + @open).sum(sent => sent.summonses) }

fn PlainView.awaited(self, line: PlainSent) -> Int {
  returned = @history.sum(sent => sent.qualified + sent.others)
  if returned == 0 { return 0 }
  var stood_for = 0
  while stood_for * returned < (line.qualified + line.others) * @mailed() { stood_for += 1 }
  if stood_for < line.summonses { line.summonses - stood_for } else { 0 }
}

// What one more summons brings, in parts of which `whole` make a juror.
fn PlainView.worth(self, whole: Int) -> Int { @qualified() * whole / max(@mailed(), 1) }

fn PlainView.from_orders(self, whole: Int) -> Int {
  @closed.sum(line => line.qualified * whole)
    + @open.sum(line => line.qualified * whole + @awaited(line) * @worth(whole))
}

fn PlainView.limit(self) -> Str {
  if @history.is_empty() { return "no_history" }
  if @qualified() == 0 { "nobody_qualified" } else { "out_of_addresses" }
}

data PlainCourt {
  areas: Map<Text, PlainArea> = Map(),
  headcount: Int = 0,
  orders: Map<Int, PlainOrder> = Map(),
  placed: Int = 0,
}

fn PlainCourt.lines(self, code: Str, is_closed: Bool) -> List<PlainSent> {
  @orders.values()
    .filter(order => order.is_closed == is_closed)
    .filter_map(order => order.lines.get(code))
}

fn PlainCourt.view(self, code: Str) -> PlainView {
  area = @areas[code]
  PlainView {
    population: area.population,
    addresses: area.addresses,
    history: area.mailings.values() + @lines(code, true),
    closed: @lines(code, true),
    open: @lines(code, false),
  }
}

// It's still upcoming after every night of a test.
const far_week: Str = "2027-04-05"

fn past_week(is_latest: Bool) -> Text {
  if is_latest { "2027-02-22" } else { "2019-01-07" }
}

// Takes the action on the server too.
fn PlainCourt.act(edit self, office: Office, action: Action) {
  match action {
    :set_area(town, population, addresses) => {
      expect office.set_area(town.code, population, addresses, "Town {town.code}") == 204
      edit area = @areas.get_or_insert(town.code, PlainArea { population, addresses })
      area.population = population
      area.addresses = addresses
    }
    :remove_area(town) => {
      status = office.delete("areas/{town.code}")
      area = @areas.get(town.code) else {
        expect status == 404
        return
      }

      is_unused = area.mailings.is_empty() and @view(town.code).ordered() == 0
      expect status == if is_unused { 204 } else { 409 }
      if status == 204 { _ = @areas.swap_remove(town.code) }
    }
    :record(town, is_latest, qualified, silent) => {
      mailed = 6 + qualified + silent
      status = office.record(town.code, past_week(is_latest), mailed, qualified)
      expect status == if @areas.has(town.code) { 204 } else { 400 }
      if edit @areas.get(town.code) is some(area) {
        area.mailings[past_week(is_latest)] = PlainSent { summonses: mailed, qualified, others: 6 }
      }
    }
    :remove_mailing(town, is_latest) => {
      status = office.delete("mailings/{town.code}/{past_week(is_latest)}")
      edit area = @areas.get(town.code) else {
        expect status == 404
        return
      }

      expect status
        == if area.mailings.swap_remove(past_week(is_latest)) is none { 404 } else { 204 }
    }
    :request(headcount) => {
      expect office.request(far_week, headcount) == 204
      @headcount = headcount
    }
    :night => {
      pass_another_night()
      expect office.is_saved(far_week)
    }
    :order => @order(office, none)
    :order_bundles(size) => @order(office, size)
    :report(number, is_closed, town, qualified, others) =>
      @report(office, number, is_closed, town.code, qualified / 3, others / 3)
    :set_closed(number, is_closed) => {
      status = office.report(number, [], is_closed, far_week)
      expect status == if @orders.has(number) { 204 } else { 404 }
      if edit @orders.get(number) is some(order) { order.is_closed = is_closed }
    }
    :cancel(number) => {
      status = office.cancel(number, far_week)
      order = @orders.get(number) else {
        expect status == "404"
        return
      }

      is_unused =
        not order.is_closed and order.lines.all((_, line) => line.qualified + line.others == 0)
      expect status == if is_unused { "204" } else { "409 has_returns" }
      if is_unused { _ = @orders.swap_remove(number) }
    }
  }
}

fn PlainCourt.order(edit self, office: Office, bundle: Int?) {
  top_up = @deal()
  reply = if bundle is some(size) {
    office.order(top_up.counts.sum(), far_week, bundle: "{size}")
  } else {
    office.order(top_up.counts.sum(), far_week)
  }

  if top_up.counts.sum() == 0 {
    expect outcome(reply) == "409 nothing_to_mail"
    return
  }

  var lines = Map<Text, PlainSent>()
  for i, code in top_up.codes {
    area = @view(code)
    var summonses = top_up.counts[i]
    while bundle is some(size) and summonses % size != 0 {
      if area.ordered() + summonses == area.addresses { break }
      summonses += 1
    }

    if summonses > 0 { lines[code] = PlainSent { summonses } }
  }

  @placed += 1
  @orders[@placed] = PlainOrder { lines }
  expect reply.int_at("number") == @placed
  expect reply.int_at("total") == lines.values().sum(line => line.summonses)
  expect office.total(far_week) == 0  // The need has been met, or can't be.
}

fn spread(qualified: Int, others: Int) -> Back {
  (others / 3, (others + 1) / 3, (others + 2) / 3, qualified)
}

// The other areas are left out, so they keep their returns.
fn PlainCourt.report(
  edit self,
  office: Office,
  number: Int,
  is_closed: Bool,
  code: Str,
  qualified: Int,
  others: Int,
) {
  status = office.report(number, [(code, spread(qualified, others))], is_closed, far_week)
  edit order = @orders.get(number) else {
    expect status == 404
    return
  }

  fits = order.lines.get(code) is some(line) and qualified + others <= line.summonses
  expect status == if fits { 204 } else { 400 }
  if not fits { return }

  order.is_closed = is_closed
  order.lines[code].qualified = qualified
  order.lines[code].others = others
}

// Jurors are counted in parts, of which `whole` make one.
data PlainTopUp { codes: List<Text>, counts: List<Int>, from_orders: Int, brought: Int, whole: Int }

fn PlainCourt.deal(self) -> PlainTopUp {
  codes = @areas.keys().sorted()
  areas = codes.map(code => @view(code))
  var whole = 1
  for area in areas { whole *= max(area.mailed(), 1) }

  from_orders = areas.sum(area => area.from_orders(whole))
  var counts = List.filled(areas.size, 0), brought = from_orders
  while brought < @headcount * whole {
    sent = List.filled_by(areas.size, i => areas[i].ordered() + counts[i])
    open = List.filled_by(areas.size, i => i).filter(i => sent[i] < areas[i].addresses)
    if open.all(i => areas[i].qualified() == 0) { break }

    // Every population divides 12.
    next = open.min_by(i => ((2 * sent[i] + 1) * 12 / areas[i].population, i)) else break
    counts[next] += 1
    brought += areas[next].worth(whole)
  }

  PlainTopUp { codes, counts, from_orders, brought, whole }
}

fn in_lowest_terms(top: Int, bottom: Int) -> Text {
  "{top / top.gcd(bottom)}/{bottom / top.gcd(bottom)}"
}

// Compares every field of the plan, and every cell of its sheet and of its orders' sheets.
fn PlainCourt.expect_plan(self, office: Office) {
  PlainTopUp { codes, counts, from_orders, brought, whole } = @deal()
  status = if brought >= @headcount * whole { "covered" } else { "short" }

  var lines = json.object(), limits = json.object(), sheet = List<Text>()
  for i, code in codes {
    area = @view(code)
    var line = json.object()
      .text("name", "Town {code}")
      .int("population", area.population)
      .int("eligible_addresses", area.addresses)
    if area.mailed() > 0 {
      yield = json.object().int("qualified", area.qualified()).int("mailed", area.mailed())
      line = line.object("yield", yield)
    }

    lines = lines.object(code, line.int("ordered", area.ordered()).int("summonses", counts[i]))
    limit = if status == "short" { area.limit() } else { "" }
    if limit != "" { limits = limits.text(code, limit) }
    sheet.push("{far_week}|{code}|Town {code}|{counts[i]}|{status}|{limit}")
  }

  plan = json.object()
    .int("headcount", @headcount)
    .text("status", status)
    .int("total", counts.sum())
    .text("expected_from_orders", in_lowest_terms(from_orders, whole))
    .text("expected_qualified", in_lowest_terms(brought, whole))
    .int("expected_qualified_rounded_down", brought / whole)
    .object("limiting_areas", limits)
    .object("areas", lines)
  expect office.plan(far_week).json_at("plan") == plan.finish()
  expect office.sheet(far_week) == sheet
  for number, order in @orders {
    expect office.order_sheet(number, far_week)
      == order.lines.map((code, line) => "{far_week}|{number}|{code}|Town {code}|{line.summonses}")
  }
}

// Each area's returns on each order are the last that a request gave for it, whatever came after.
fn PlainCourt.expect_returns(self, office: Office) {
  listed = office.get("weeks/{far_week}/orders")
  expect listed.int_at("items.size") == @orders.size
  for i, number in @orders.keys().sorted() {
    for code, line in @orders[number].lines {
      expect back_from(listed, i, code) == spread(line.qualified, line.others)
    }
  }
}

// These leave a saved plan and kept yields, which the other actions can make stale.
fn opening() -> List<Action> {
  [
    :set_area(:second, 2, 12),
    :set_area(:first, 2, 9),
    :record(:first, false, 5, 0),
    :record(:first, true, 3, 1),
    :record(:second, true, 7, 2),
    :request(4),
    :night,
  ]
}

fn follow_model(first: [Action], actions: [Action]) {
  with_server(() => {
    office = open_office()
    var court = PlainCourt {}
    for action in first { court.act(office, action) }
    court.expect_returns(office)
    court.expect_plan(office)

    for action in actions {
      court.act(office, action)
      court.expect_returns(office)
      court.expect_plan(office)
    }
  })
}

test "after any changes, the plan and its sheet agree with a plain model" (actions: Actions) {
  set_time_limit(5m)
  follow_model(opening(), actions)
}

test "plans and sheets agree with a plain model in a week that has orders" (actions: Actions) {
  set_time_limit(5m)
  ordering: List<Action> = [:order, :report(1, false, :second, 3, 9), :request(6), :order, :night]
  follow_model(opening() + ordering, actions)
}

test "plans and sheets agree with a plain model after an order in bundles" (
  size: BundleSize,
  actions: Actions,
) {
  set_time_limit(5m)
  ordering: List<Action> = [:order_bundles(size), :request(8), :night]
  follow_model(opening() + ordering, actions)
}

test "plans and sheets agree with a plain model once several areas have returns" (
  is_closed: Bool,
  actions: Actions,
) {
  set_time_limit(5m)
  ordering: List<Action> = [
    :order,
    :report(1, false, :first, 3, 6),
    :report(1, false, :second, 3, 9),
    :set_closed(1, is_closed),
  ]
  follow_model(opening() + ordering, actions)
}
