// Shares summonses among areas by population, by Webster's method: every area is summoned at one
// rate per resident, rounded to the nearest summons, until it runs out of addresses. Unlike the
// largest remainder method, this never takes a summons from an area as the total grows, so the
// smallest total that's enough can be found by bisection.
//
// The mailings form one sequence of *steps*, from nobody at step 0 to every address at `last_step`.
// Each step raises one area's rate by one unit, with the areas taking turns, so it adds at most one
// summons. What's already ordered counts toward an area's share, and a step has only the rest.

pub const max_areas = 1_000
pub const max_people = 100_000_000

pub type Population = Int where 1 <= it <= max_people
pub type Addresses = Int where 0 <= it <= max_people

// A number of summonses, or of those that came back in some way.
pub type Count = Int where 0 <= it <= max_people

// More may have been ordered than it has addresses, if those were lowered afterward.
pub data Pool { population: Population, addresses: Addresses, ordered: Count = 0 }

// How many more summonses the area can be sent.
pub fn Pool.room(self) -> Count { max(@addresses - @ordered, 0) }

// A rate counts summonses per this many residents. That's fine enough that two areas reach their
// next summons at the same rate only if they tie exactly.
const residents: i128 = 2 * max_people * max_people

pub const last_step: i128 = residents * max_people * max_areas
pub type Step = i128 where 0 <= it <= last_step
type Turn = Int where 0 <= it < max_areas

fn rate_at(step: Step, turn: Turn) -> i128 { (step + (max_areas - 1 - turn)) / max_areas }

fn share(pool: Pool, rate: i128) -> Int {
  require 0 <= rate <= residents * max_people

  whole = Int(min((rate * pool.population + residents / 2) / residents, pool.addresses))
  max(whole - pool.ordered, 0)
}

pub fn counts_at(pools: [Pool], step: Step) -> List<Int> {
  require pools.size <= max_areas
  claim result.size == pools.size
  claim every i, pool in pools { 0 <= result[i] <= pool.room() }
  claim every i, pool in pools { result[i] == share(pool, rate_at(step, i)) }
  claim if step == 0 {
    every count in result { count == 0 }
  }

  claim if step == last_step {
    every i, pool in pools { result[i] == pool.room() }
  }

  List.filled_by(pools.size, i => share(pools[i], rate_at(step, i)))
}

// Whether area `a`'s summons number `nth_a` is due before area `b`'s number `nth_b`, each counted
// on from what's ordered. An area's nth of the week is due when its share reaches n - 1/2, and of
// two that tie, the earlier area's comes first.
pub spec fn is_due_before(pools: [Pool], a: Int, nth_a: Int, b: Int, nth_b: Int) -> Bool {
  if not (0 <= a < pools.size and 0 <= b < pools.size) { return false }
  due_a = (2 * (pools[a].ordered + nth_a) - 1) * pools[b].population
  due_b = (2 * (pools[b].ordered + nth_b) - 1) * pools[a].population
  due_a < due_b or (due_a == due_b and a < b)
}

// Whether this is a mailing by population: it's within the areas' addresses, and each summons in it
// was due before any that's left to send.
pub spec fn is_in_order(pools: [Pool], counts: [Int]) -> Bool {
  counts.size == pools.size
    and (every i, pool in pools { 0 <= counts[i] <= pool.room() })
    and every a in 0..pools.size {
      every b in 0..pools.size {
        counts[a] == 0
          or counts[b] == pools[b].room()
          or is_due_before(pools, a, counts[a], b, counts[b] + 1)
      }
    }
}

// Whether no area is sent more by `fewer` than by `more`.
pub spec fn is_within(fewer: [Int], more: [Int]) -> Bool {
  fewer.size == more.size and every i in 0..fewer.size { fewer[i] <= more[i] }
}

pub proof fn every_step_is_in_order(pools: [Pool], step: Step) {
  require pools.size <= max_areas
  claim is_in_order(pools, counts_at(pools, step))

  counts = counts_at(pools, step)
  prove every a in 0..pools.size {
    every b in 0..pools.size {
      counts[a] == 0
        or counts[b] == pools[b].room()
        or is_due_before(pools, a, counts[a], b, counts[b] + 1)
    }
  } by {
    if counts[a] > 0 and counts[b] < pools[b].room() {
      close_rates_keep_order(
        pools[a],
        counts[a],
        rate_at(step, a),
        pools[b],
        counts[b],
        rate_at(step, b),
      )
    }
  }
}

proof fn close_rates_keep_order(a: Pool, to_a: Int, rate_a: Int, b: Pool, to_b: Int, rate_b: Int) {
  require rate_a <= rate_b + 1
  require (2 * (a.ordered + to_a) - 1) * residents <= 2 * rate_a * a.population
  require (2 * (b.ordered + to_b) + 1) * residents > 2 * rate_b * b.population

  // The last summons that `a` is sent was due no later than the next that `b` would be.
  claim (2 * (a.ordered + to_a) - 1) * b.population <= (2 * (b.ordered + to_b) + 1) * a.population

  // They can only tie if a's rate is the higher, which makes it the earlier area.
  claim if rate_a <= rate_b {
    (2 * (a.ordered + to_a) - 1) * b.population < (2 * (b.ordered + to_b) + 1) * a.population
  }

  // Cross-multiplied, the two sides differ by less than one unit of rate can add. That's under 1,
  // and they're whole numbers.
  prove (2 * (a.ordered + to_a) - 1) * residents * b.population
    <= 2 * rate_a * a.population * b.population
  prove (2 * (b.ordered + to_b) + 1) * residents * a.population
    > 2 * rate_b * b.population * a.population
}

// Of two mailings by population, one that sends more to some area sends no fewer to any.
pub proof fn ahead_once_is_never_behind(pools: [Pool], ahead: [Int], behind: [Int], at: Int) {
  require is_in_order(pools, ahead), is_in_order(pools, behind)
  require 0 <= at < pools.size, ahead[at] > behind[at]
  claim is_within(behind, ahead)
}

// The area whose rate goes up after this step.
pub spec fn next_turn(step: Step) -> Int { step % max_areas }

pub proof fn a_step_adds_at_most_one(pools: [Pool], step: Step) {
  require pools.size <= max_areas, step < last_step
  claim every i in 0..pools.size {
    counts_at(pools, step + 1)[i]
      <= counts_at(pools, step)[i] + if i == next_turn(step) { 1 } else { 0 }
  }
}
