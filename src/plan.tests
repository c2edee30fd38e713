fn area(population: Population, addresses: Addresses, yield: (Int, Int)?) -> Area {
  Area {
    name: "Somewhere",
    pool: Pool { population, addresses },
    yield: yield.map(((qualified, mailed)) => Yield { qualified, mailed }),
  }
}

fn county() -> Map<Text, Area> {
  Map.of_pairs([
    ("a", area(3_000, 90, (1, 3))),
    ("b", area(1_000, 90, (0, 8))),
    ("c", area(1_000, 90, none)),
  ])
}

test "a covered week names no limiting area" {
  plan = make(county(), 10)
  expect plan.status == :covered and plan.limiting_areas.is_empty()
  expect plan.areas.map((_, line) => line.summonses) == [30, 10, 10] and plan.total == 50
  expect plan.expected_qualified == "10/1" and plan.expected_qualified_rounded_down == 10
}

test "a short week says why each area limits it" {
  plan = make(county(), 31)
  expect plan.status == :short and plan.total == 150 and plan.expected_qualified == "30/1"
  expect json.encode(plan.limiting_areas)
    == `{"a":"out_of_addresses","b":"nobody_qualified","c":"no_history"}`
}

test "a court with no areas is short of any headcount but zero" {
  expect make(Map(), 1).status == :short and make(Map(), 0).status == :covered
}

test "a plan reads back from JSON, unless it breaks a rule" {
  plan = make(county(), 10)
  text = json.encode(plan)
  expect json.try_decode<Plan>(text) == plan
  expect json.try_decode<Plan>(text.replace(`"total":50`, `"total":51`)) is none
  expect json.try_decode<Plan>(text.replace(`addresses":90`, `addresses":29`)) is none
  expect json.try_decode<Plan>(text.replace(`"headcount":10`, `"headcount":11`)) is none
}

test "a short plan doesn't read back with a limiting area that's missing, foreign or wrong" {
  plan = make(county(), 31)
  text = json.encode(plan)
  expect json.try_decode<Plan>(text) == plan

  (right, wrong) = each(
    (`,"c":"no_history"`, ""),
    (`"c":"no_history"`, `"c":"no_history","d":"no_history"`),
    (`"no_history"`, `"nobody_qualified"`),
    (`"nobody_qualified"`, `"out_of_addresses"`),
    (`addresses":90`, `addresses":91`),
  )
  expect json.try_decode<Plan>(text.replace(right, wrong)) is none
}
