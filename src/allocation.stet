// Finds the smallest mailing by population that's expected to cover a headcount.
import ./expectation { Yield, covers, expected_jurors }
import ./shares { Pool, Step, counts_at, is_proportional, last_step, max_areas, max_people }

pub type Headcount = Int where 0 <= it <= max_people

// Whether every area that yields any jurors is sent a summons for each of its addresses.
pub spec fn is_exhausted(pools: [Pool], yields: [Yield], counts: [Int]) -> Bool {
  yields.size == pools.size
    and counts.size == pools.size
    and every i in 0..pools.size { yields[i].qualified == 0 or counts[i] == pools[i].addresses }
}

// Whether mailing more is either needless or useless.
fn is_enough(pools: [Pool], yields: [Yield], counts: [Int], headcount: Headcount) -> Bool {
  require yields.size == pools.size, counts.size == pools.size
  claim result == (covers(yields, counts, headcount) or is_exhausted(pools, yields, counts))

  if expected_jurors(yields, counts).is_at_least(headcount) { return true }
  for i, pool in pools {
    if yields[i].qualified > 0 and counts[i] != pool.addresses { return false }
  }

  true
}

// Returns how many summonses to send to each area. If no mailing can cover the headcount, it's the
// smallest that brings all the jurors there are.
pub fn allocate(pools: [Pool], yields: [Yield], headcount: Headcount) -> List<Int> {
  require pools.size <= max_areas, yields.size == pools.size
  claim terminates
  claim result.size == pools.size
  claim every i, pool in pools { 0 <= result[i] <= pool.addresses }
  claim covers(yields, result, headcount) or is_exhausted(pools, yields, result)
  claim is_proportional(pools, result)

  // People aren't summoned for nothing.
  claim not covers(yields, result, headcount + 1)
  claim if headcount == 0 or yields.all(area => area.qualified == 0) {
    every count in result { count == 0 }
  }

  nobody = counts_at(pools, 0)
  proof shares.every_step_is_proportional(pools, 0)
  proof expectation.nobody_brings_none(yields, nobody, yields.size)
  if is_enough(pools, yields, nobody, headcount) { return nobody }

  var too_few: Step = 0, enough: Step = last_step
  while enough - too_few > 1 {
    invariant not covers(yields, counts_at(pools, too_few), headcount)
    invariant covers(yields, counts_at(pools, enough), headcount)
      or is_exhausted(pools, yields, counts_at(pools, enough))
    decreases enough - too_few

    middle = (too_few + enough) / 2
    if is_enough(pools, yields, counts_at(pools, middle), headcount) {
      enough = middle
    } else {
      too_few = middle
    }
  }

  counts = counts_at(pools, enough)

  // Like every step, this one is proportional. It's at most one summons more than too few.
  proof shares.every_step_is_proportional(pools, enough)
  proof shares.a_step_adds_at_most_one(pools, too_few)
  proof expectation.one_more_brings_at_most_one(
    yields,
    counts_at(pools, too_few),
    counts,
    shares.next_turn(too_few),
    yields.size,
  )
  counts
}

// A court never goes short of jurors that some other mailing would have brought it.
pub proof fn covers_whenever_possible(
  pools: [Pool],
  yields: [Yield],
  headcount: Headcount,
  other: [Int],
) {
  require pools.size <= max_areas, yields.size == pools.size, other.size == pools.size
  require every i, pool in pools { other[i] <= pool.addresses }
  require covers(yields, other, headcount)
  claim covers(yields, allocate(pools, yields, headcount), headcount)

  counts = allocate(pools, yields, headcount)
  if is_exhausted(pools, yields, counts) {
    expectation.more_brings_more(yields, other, counts, yields.size)
  }
}
