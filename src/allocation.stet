// Finds the smallest mailing by population that, with what's ordered, is expected to cover a
// headcount.
import ./expectation { Outlook, covers, expected_jurors }
import ./shares { Pool, Step, counts_at, is_in_order, is_within, last_step, max_areas, max_people }

pub type Headcount = Int where 0 <= it <= max_people

// Whether every area that yields any jurors is sent a summons for each address that it has left.
pub spec fn is_exhausted(pools: [Pool], outlooks: [Outlook], counts: [Int]) -> Bool {
  outlooks.size == pools.size and counts.size == pools.size and every i in 0..pools.size {
    outlooks[i].yield.qualified == 0 or counts[i] == pools[i].room()
  }
}

// Whether mailing more is either needless or useless.
pub spec fn suffices(pools: [Pool], outlooks: [Outlook], counts: [Int], headcount: Int) -> Bool {
  covers(outlooks, counts, headcount) or is_exhausted(pools, outlooks, counts)
}

// Whether every mailing by population that suffices sends at least these counts to each area.
pub spec fn is_least(pools: [Pool], outlooks: [Outlook], counts: [Int], headcount: Int) -> Bool {
  every other: [Int] {
    if is_in_order(pools, other) and suffices(pools, outlooks, other, headcount) {
      is_within(counts, other)
    }
  }
}

pub spec fn is_nothing(counts: [Int]) -> Bool {
  every count in counts { count == 0 }
}

// Whether nothing is mailed, or some area's last summons is needed, however little it adds. Unlike
// `is_least`, this doesn't depend on how summonses are shared.
pub spec fn has_none_to_spare(
  pools: [Pool],
  outlooks: [Outlook],
  counts: [Int],
  headcount: Int,
) -> Bool {
  is_nothing(counts) or any i in 0..counts.size {
    counts[i] > 0
      and not suffices(pools, outlooks, counts.with_item_at(i, counts[i] - 1), headcount)
  }
}

fn is_enough(pools: [Pool], outlooks: [Outlook], counts: [Int], headcount: Headcount) -> Bool {
  require outlooks.size == pools.size, counts.size == pools.size
  claim result == suffices(pools, outlooks, counts, headcount)

  if expected_jurors(outlooks, counts).is_at_least(headcount) { return true }
  for i, pool in pools {
    if outlooks[i].yield.qualified > 0 and counts[i] != pool.room() { return false }
  }

  true
}

// Returns how many summonses to send to each area. If no mailing can cover the headcount, it's the
// smallest that brings all the jurors there are.
pub fn allocate(pools: [Pool], outlooks: [Outlook], headcount: Headcount) -> List<Int> {
  require pools.size <= max_areas, outlooks.size == pools.size
  claim terminates
  claim result.size == pools.size
  claim every i, pool in pools { 0 <= result[i] <= pool.room() }
  claim covers(outlooks, result, headcount) or is_exhausted(pools, outlooks, result)
  claim is_in_order(pools, result)

  // People aren't summoned for nothing.
  claim is_least(pools, outlooks, result, headcount)
  claim has_none_to_spare(pools, outlooks, result, headcount)
  claim is_nothing(result) or not covers(outlooks, result, headcount + 1)
  claim if outlooks.all(area => area.qualified == 0 and area.awaited == 0) {
    not covers(outlooks, result, headcount + 1)
  }

  claim if headcount == 0 or outlooks.all(area => area.yield.qualified == 0) { is_nothing(result) }

  nobody = counts_at(pools, 0)
  proof expectation.nobody_brings_none(outlooks, nobody, outlooks.size)
  if is_enough(pools, outlooks, nobody, headcount) { return nobody }

  var too_few: Step = 0, enough: Step = last_step
  while enough - too_few > 1 {
    // The first step that suffices is after `too_few`, and no later than `enough`.
    invariant not suffices(pools, outlooks, counts_at(pools, too_few), headcount)
    invariant suffices(pools, outlooks, counts_at(pools, enough), headcount)
    decreases enough - too_few

    middle = (too_few + enough) / 2
    if is_enough(pools, outlooks, counts_at(pools, middle), headcount) {
      enough = middle
    } else {
      too_few = middle
    }
  }

  proof first_step_that_suffices(pools, outlooks, headcount, too_few)
  counts_at(pools, enough)
}

// A court never goes short of jurors that some other mailing would have brought it.
pub proof fn covers_whenever_possible(
  pools: [Pool],
  outlooks: [Outlook],
  headcount: Headcount,
  other: [Int],
) {
  require pools.size <= max_areas, outlooks.size == pools.size, other.size == pools.size
  require every i, pool in pools { other[i] <= pool.room() }
  require covers(outlooks, other, headcount)
  claim covers(outlooks, allocate(pools, outlooks, headcount), headcount)

  counts = allocate(pools, outlooks, headcount)
  if is_exhausted(pools, outlooks, counts) {
    expectation.more_brings_more(outlooks, other, counts, outlooks.size)
  }
}

// Once a mailing that suffices has been ordered, with or without more to fill its bundles, there's
// no more to mail until something else changes.
pub proof fn is_never_ordered_twice(
  pools: [Pool],
  outlooks: [Outlook],
  headcount: Headcount,
  counts: [Int],
  sent: [Int],
  later_pools: [Pool],
  later_outlooks: [Outlook],
) {
  require pools.size <= max_areas, outlooks.size == pools.size
  require later_pools.size == pools.size, later_outlooks.size == pools.size
  require counts.size == pools.size, suffices(pools, outlooks, counts, headcount)
  require is_within(counts, sent)
  require every i, pool in pools {
    later_pools[i].addresses == pool.addresses
      and later_pools[i].ordered == pool.ordered + sent[i]
      and expectation.is_after_ordering(outlooks[i], sent[i], later_outlooks[i])
  }

  claim is_nothing(allocate(later_pools, later_outlooks, headcount))

  nobody = counts_at(later_pools, 0)
  expectation.more_brings_more(outlooks, counts, sent, pools.size)
  expectation.ordering_changes_no_expectation(outlooks, sent, later_outlooks, nobody, pools.size)
  prove is_in_order(later_pools, nobody)
    and suffices(later_pools, later_outlooks, nobody, headcount)
}

// Like every step, it's in order, and it's at most one summons more than the step before.
proof fn first_step_that_suffices(pools: [Pool], outlooks: [Outlook], headcount: Int, step: Step) {
  require pools.size <= max_areas, outlooks.size == pools.size, step < last_step

  spec too_few = counts_at(pools, step)
  spec counts = counts_at(pools, step + 1)

  require not suffices(pools, outlooks, too_few, headcount),
    suffices(pools, outlooks, counts, headcount)

  claim is_in_order(pools, counts)
  claim is_least(pools, outlooks, counts, headcount)
  claim has_none_to_spare(pools, outlooks, counts, headcount)
  claim not covers(outlooks, counts, headcount + 1)

  at = shares.next_turn(step)
  shares.every_step_is_in_order(pools, step)
  shares.every_step_is_in_order(pools, step + 1)  // Both steps are in order.
  shares.a_step_adds_at_most_one(pools, step)     // Only `at` can gain a summons between them.
  expectation.one_more_brings_at_most_one(outlooks, too_few, counts, at, outlooks.size)

  // The step does add a summons, and taking that away leaves too few again.
  prove at < pools.size and counts[at] > too_few[at] by {
    if at >= pools.size or counts[at] <= too_few[at] {
      fewer_never_suffice(pools, outlooks, headcount, counts, too_few)
    }
  }

  fewer_never_suffice(pools, outlooks, headcount, counts.with_item_at(at, counts[at] - 1), too_few)

  prove every other: [Int] {
    if is_in_order(pools, other) and suffices(pools, outlooks, other, headcount) {
      is_within(counts, other)
    }
  } by {
    others_go_as_far(pools, outlooks, headcount, too_few, counts, at, other)
  }
}

// Another mailing that suffices is ahead of `too_few` somewhere, so it has the next summons too.
proof fn others_go_as_far(
  pools: [Pool],
  outlooks: [Outlook],
  headcount: Int,
  too_few: [Int],
  counts: [Int],
  at: Int,
  other: [Int],
) {
  require outlooks.size == pools.size, 0 <= at < pools.size
  require is_in_order(pools, too_few), is_in_order(pools, counts), is_in_order(pools, other)
  require every i in 0..pools.size {
    counts[i] <= too_few[i] + if i == at { 1 } else { 0 }
  }

  require not suffices(pools, outlooks, too_few, headcount),
    suffices(pools, outlooks, other, headcount)
  claim is_within(counts, other)

  if range_list(0, pools.size).first_where(i => other[i] > too_few[i]) is some(ahead) {
    shares.ahead_once_is_never_behind(pools, other, too_few, ahead)

    // If it lacked that one, it would be behind `counts`, which is nowhere else ahead of `too_few`.
    if counts[at] > other[at] { shares.ahead_once_is_never_behind(pools, counts, other, at) }
  } else {
    fewer_never_suffice(pools, outlooks, headcount, other, too_few)
  }
}

proof fn fewer_never_suffice(
  pools: [Pool],
  outlooks: [Outlook],
  headcount: Int,
  fewer: [Int],
  too_few: [Int],
) {
  require outlooks.size == pools.size, is_in_order(pools, too_few), is_within(fewer, too_few)
  require not suffices(pools, outlooks, too_few, headcount)
  claim not suffices(pools, outlooks, fewer, headcount)

  expectation.more_brings_more(outlooks, fewer, too_few, outlooks.size)
}
