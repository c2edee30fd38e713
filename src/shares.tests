fn pool(population: Population, addresses: Addresses = max_people) -> Pool {
  Pool { population, addresses }
}

// The step at which every area is summoned at this rate.
fn one_in(people: Int) -> Step { residents / people * max_areas }

test "areas are summoned at one rate, to the nearest summons" {
  expect counts_at([pool(6_000), pool(3_049), pool(951), pool(49)], one_in(100)) == [60, 30, 10, 0]
}

test "an area stops at its addresses" {
  expect counts_at([pool(6_000, 7), pool(3_000), pool(500, 0)], one_in(100)) == [7, 30, 0]
}

test "shares run on from what's ordered, so an area that's behind catches up first" {
  pools = [Pool { ..pool(6_000), ordered: 60 }, Pool { ..pool(3_000), ordered: 10 }, pool(1_000)]
  expect counts_at(pools, one_in(200)) == [0, 5, 5]
  expect counts_at(pools, one_in(50)) == [60, 50, 20]
}

test "what's ordered uses up addresses, and an area that's at or past them is sent no more" {
  pools = [49, 50, 51].map(ordered => Pool { ..pool(6_000, 50), ordered })
  expect counts_at(pools, last_step) == [1, 0, 0]
}

test "areas that tie get their next summons one at a time, in order" {
  (pools, tie) = (List.filled(3, pool(50)), one_in(100))
  expect counts_at(pools, tie - max_areas) == [0, 0, 0]
  expect counts_at(pools, tie - max_areas + 1) == [1, 0, 0]
  expect counts_at(pools, tie - max_areas + 2) == [1, 1, 0]
  expect counts_at(pools, tie) == [1, 1, 1]
}

test "the last step reaches every address, however few people an area has" {
  expect counts_at([pool(1), pool(max_people)], last_step) == [max_people, max_people]
}
