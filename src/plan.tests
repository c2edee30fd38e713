fn area(population: Population, addresses: Addresses, yield: (Int, Int)?) -> Area {
  Area {
    name: "Somewhere",
    population,
    addresses,
    yield: yield.map(((qualified, mailed)) => Yield { qualified, mailed }),
    orders: Tally {},
  }
}

fn county() -> Map<Text, Area> {
  Map.of_pairs([
    ("a", area(3_000, 90, (1, 3))),
    ("b", area(1_000, 90, (0, 8))),
    ("c", area(1_000, 90, none)),
  ])
}

test "a covered week names no limiting area" {
  plan = make(county(), 10)
  expect plan.status == :covered and plan.limiting_areas.is_empty()
  expect plan.areas.map((_, line) => line.summonses) == [30, 10, 10] and plan.total == 50
  expect plan.expected_qualified == "10/1" and plan.expected_qualified_rounded_down == 10
}

test "a short week says why each area limits it" {
  plan = make(county(), 31)
  expect plan.status == :short and plan.total == 150 and plan.expected_qualified == "30/1"
  expect json.encode(plan.limiting_areas)
    == `{"a":"out_of_addresses","b":"nobody_qualified","c":"no_history"}`
}

fn county_with_orders() -> Map<Text, Area> {
  var areas = county()
  areas["a"].orders = Tally { summonses: 60, qualified: 4, awaited: 10 }
  areas["c"].orders = Tally { summonses: 100, qualified: 3 }
  areas
}

test "a plan tops up the week's orders" {
  plan = make(county_with_orders(), 11)
  expect plan.status == :covered and plan.total == 22
  expect plan.areas.map((_, line) => (Int(line.ordered), line.summonses))
    == [(60, 2), (0, 20), (100, 0)]
  expect plan.expected_from_orders == "31/3" and plan.expected_qualified == "11/1"
}

test "an area is out of addresses once its orders and its top-up have used them" {
  plan = make(county_with_orders(), 21)
  expect plan.status == :short and plan.expected_qualified == "61/3"
  expect plan.areas["a"].summonses == 30 and plan.limiting_areas["a"] == :out_of_addresses

  text = json.encode(plan)
  expect json.try_decode<Plan>(text) == plan
  expect json.try_decode<Plan>(text.replace(`"ordered":60`, each(`"ordered":59`, `"ordered":61`)))
    is none
}

test "a court with no areas is short of any headcount but zero" {
  expect make(Map(), 1).status == :short and make(Map(), 0).status == :covered
}

test "a plan reads back from JSON, unless it breaks a rule" {
  plan = make(county(), 10)
  text = json.encode(plan)
  expect json.try_decode<Plan>(text) == plan
  expect json.try_decode<Plan>(text.replace(`"total":50`, `"total":51`)) is none
  expect json.try_decode<Plan>(text.replace(`addresses":90`, `addresses":29`)) is none
  expect json.try_decode<Plan>(text.replace(`"headcount":10`, `"headcount":11`)) is none
}

test "a short plan doesn't read back with a limiting area that's missing, foreign or wrong" {
  plan = make(county(), 31)
  text = json.encode(plan)
  expect json.try_decode<Plan>(text) == plan

  (right, wrong) = each(
    (`,"c":"no_history"`, ""),
    (`"c":"no_history"`, `"c":"no_history","d":"no_history"`),
    (`"no_history"`, `"nobody_qualified"`),
    (`"nobody_qualified"`, `"out_of_addresses"`),
    (`addresses":90`, `addresses":91`),
  )
  expect json.try_decode<Plan>(text.replace(right, wrong)) is none
}

test "a plan that was saved before there were orders reads as one with none" {
  plan = make(county(), each(10, 31))
  older = json.encode(plan).replace(`"ordered":0,`, "").replace(`"expected_from_orders":"0/1",`, "")
  expect not older.contains("order") and json.try_decode<Plan>(older) == plan
}
