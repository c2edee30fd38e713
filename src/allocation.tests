import ./expectation { Yield }

// Each area is (population, addresses, qualified, mailed).
fn counts_for(areas: [(Int, Int, Int, Int)], headcount: Headcount) -> List<Int> {
  allocate(
    areas.map(((population, addresses, _, _)) => Pool { population, addresses }),
    areas.map(((_, _, qualified, mailed)) => Outlook { yield: Yield { qualified, mailed } }),
    headcount,
  )
}

test "a total is rounded up, but not when it's exact" {
  expect counts_for([(1_000, 1_000, 3, 10)], 10) == [34]
  expect counts_for([(1_000, 1_000, 1, 3)], 10) == [30]
}

test "shares go by population, and not by yield" {
  expect counts_for([(30_000, 9_000, 1, 4), (10_000, 9_000, 3, 4)], 150) == [300, 100]
}

test "areas that tie are given only the summonses that are needed" {
  expect counts_for(List.filled(3, (500, 100, 1, 2)), 5) == [4, 3, 3]
}

test "a tie goes to the earlier area, even if the later one's summons would have been enough" {
  expect counts_for([(500, 100, 0, 2), (500, 100, 2, 2)], 1) == [1, 1]
  expect counts_for([(500, 100, 2, 2), (500, 100, 0, 2)], 1) == [1, 0]
}

test "where yields are low, not one summons is to spare" {
  areas = [(3_000_000, 3_000_000, 1, 100_000), (1_000_000, 1_000_000, 1, 100_000)]
  expect counts_for(areas, 8) == [600_000, 200_000]
}

test "other areas make up for one that runs out of addresses" {
  areas = [(6_000, 10, 1, 2), (3_000, 900, 1, 2), (1_000, 900, 1, 2)]
  expect counts_for(areas, 45) == [10, 60, 20]
}

test "the last address can cover the headcount, and then there are no more" {
  expect counts_for([(100, 20, 1, 2), (900, 10, 1, 5)], each(12, 13, max_people)) == [20, 10]
}

test "an area that yields nobody gets its share, and no more in a short week" {
  areas = [(100, 20, 1, 2), (200, 5_000, 0, 1)]
  expect counts_for(areas, 5) == [10, 19]
  expect counts_for(areas, 500) == [20, 39]
}

test "nothing is mailed if nobody is wanted or nobody would come" {
  expect counts_for([(100, 20, 1, 2)], 0) == [0]
  expect counts_for([(100, 20, 0, 2), (100, 0, 1, 2)], 7) == [0, 0]
  expect counts_for([], 7).is_empty()
}

test "only what the orders leave wanting is mailed" {
  pools = [Pool { population: 100, addresses: 60, ordered: 40 }]
  outlooks = [Outlook { yield: Yield { qualified: 1, mailed: 2 }, qualified: 5, awaited: 20 }]
  expect [3, 15, 16, 25, 26].map(wanted => allocate(pools, outlooks, wanted)[0])
    == [0, 0, 2, 20, 20]
}

test "the largest numbers fit" {
  years = 1_000_000 * max_people
  areas = [(1, max_people, years, years), (max_people, max_people, 1, years)]
  expect counts_for(areas, max_people) == [max_people, max_people]
}

type Few = Int where 0 <= it <= 12
type Parts = Int where 1 <= it <= 6
data SmallArea { population: shares.Population, addresses: Few, qualified: Few, mailed: Parts }

// Deals one summons at a time to the area that's furthest behind its share, until the headcount is
// covered or no juror is left. It counts in sixtieths of a juror, which every yield divides into.
fn deal(areas: [(Int, Int, Int, Int)], headcount: Int) -> List<Int> {
  worth = areas.map(((_, _, qualified, mailed)) => 60 * qualified / mailed)
  var counts = List.filled(areas.size, 0), brought = 0, left = 0
  for i, area in areas { left += area.1 * worth[i] }
  while brought < 60 * headcount and left > 0 {
    var next: Int? = none
    for i, (population, addresses, _, _) in areas {
      if counts[i] == addresses { continue }
      best = next else i
      is_further = population * (2 * counts[best] + 1) > areas[best].0 * (2 * counts[i] + 1)
      next = if is_further { i } else { best }
    }

    chosen = next else panic("a juror is left, so an address is")
    counts[chosen] += 1
    brought += worth[chosen]
    left -= worth[chosen]
  }

  counts
}

test "it matches dealing the summonses one at a time" (drawn: List<SmallArea>, headcount: Few) {
  areas = drawn.map(area => {
    (
      Int(area.population),
      Int(area.addresses),
      area.qualified % (area.mailed + 1),
      Int(area.mailed),
    )
  })

  expect counts_for(areas, headcount) == deal(areas, headcount)
}
