// The number of qualified jurors that a week's orders and a further mailing are expected to bring,
// as an exact fraction. Each area's yield has its own denominator, so a few areas are enough to
// outgrow any fixed width.
import big { Integer, Nat }
import json { Json }

// The fraction of an area's summonses that come back qualified.
pub data Yield { qualified: Int, mailed: Int } where 0 <= qualified <= mailed and mailed >= 1
pub Yield is Json

// An area's orders have brought `qualified` jurors, and `awaited` of their summonses are still out.
pub data Outlook { yield: Yield, qualified: Size = 0, awaited: Size = 0 }

// With `count` more summonses, an area brings `qualified + (awaited + count) * yield` jurors, which
// is this many over its yield's `mailed`.
pub spec fn Outlook.parts(self, count: Int) -> Int {
  @qualified * @yield.mailed + (@awaited + count) * @yield.qualified
}

// The sum of that over the first `n` areas is `numerator / denominator`, by the school rule that
// a/b + c/d = (ad + cb) / bd.
pub spec fn numerator(outlooks: [Outlook], counts: [Int], n: Int) -> Int {
  if n <= 0 or n > outlooks.size or n > counts.size { return 0 }
  numerator(outlooks, counts, n - 1) * outlooks[n - 1].yield.mailed
    + outlooks[n - 1].parts(counts[n - 1]) * denominator(outlooks, n - 1)
}

pub spec fn denominator(outlooks: [Outlook], n: Int) -> Int {
  claim result >= 1

  if n <= 0 or n > outlooks.size {
    1
  } else {
    denominator(outlooks, n - 1) * outlooks[n - 1].yield.mailed
  }
}

// Whether sending `counts[i]` more summonses to each area is expected to make `jurors` or more.
pub spec fn covers(outlooks: [Outlook], counts: [Int], jurors: Int) -> Bool {
  numerator(outlooks, counts, outlooks.size) >= jurors * denominator(outlooks, outlooks.size)
}

pub data Fraction { numerator: Integer, denominator: Integer }

pub fn expected_jurors(outlooks: [Outlook], counts: [Int]) -> Fraction {
  require counts.size == outlooks.size
  claim result.numerator.value() == numerator(outlooks, counts, outlooks.size)
  claim result.denominator.value() == denominator(outlooks, outlooks.size)

  var top = Integer.from_int(0), bottom = Integer.from_int(1)
  for i, area in outlooks {
    // The fraction is the sum for the areas so far.
    invariant top.value() == numerator(outlooks, counts, i)
    invariant bottom.value() == denominator(outlooks, i)

    parts = i128(area.qualified) * area.yield.mailed
      + (i128(area.awaited) + counts[i]) * area.yield.qualified
    top = top.mul_int(area.yield.mailed).add(bottom.mul(Integer.from_i128(parts)))
    bottom = bottom.mul_int(area.yield.mailed)
  }

  Fraction { numerator: top, denominator: bottom }
}

pub fn Fraction.is_at_least(self, whole: Int) -> Bool {
  claim result == (@numerator.value() >= whole * @denominator.value())

  @numerator.compare(@denominator.mul_int(whole)) >= 0
}

// Whether `text` is two numbers with a slash between them, which make the fraction `top / bottom`.
pub spec fn spells(text: [u8], top: Int, bottom: Int) -> Bool {
  any shown: Fraction {
    text
        == signed_decimal(shown.numerator.value()) + "/" + signed_decimal(shown.denominator.value())
      and shown.denominator.value() >= 1
      and shown.numerator.value() * bottom == top * shown.denominator.value()
  }
}

// Returns the fraction in lowest terms, as in "7/2" or "3/1".
pub fn Fraction.text(self) -> Text {
  proved require @denominator.value() >= 1
  claim spells(result, @numerator.value(), @denominator.value())

  shown = @cancel(@numerator.magnitude.gcd(@denominator.magnitude))
  "{shown.numerator.decimal()}/{shown.denominator.decimal()}"
}

// Divides both parts by `factor`, if it goes into both. So the value stays the same whatever `gcd`
// returns, which its library hasn't proved.
fn Fraction.cancel(self, take factor: Nat) -> Fraction {
  proved require @denominator.value() >= 1
  claim result.denominator.value() >= 1
  claim result.numerator.value() * @denominator.value()
    == @numerator.value() * result.denominator.value()

  divisor = factor.to_integer()
  top = @numerator.div_rem_floor(divisor) else return self
  bottom = @denominator.div_rem_floor(divisor) else return self
  if not top.remainder.is_zero() or not bottom.remainder.is_zero() { return self }
  Fraction { numerator: top.quotient, denominator: bottom.quotient }
}

pub fn Fraction.rounded_down(self) -> Int {
  proved require @denominator.value() >= 1
  claim result * @denominator.value() <= @numerator.value() < (result + 1) * @denominator.value()

  division = @numerator.div_rem_floor(@denominator) else panic("a denominator is never zero")
  division.quotient.to_int() else panic("no mailing brings that many jurors")
}

// More summonses never bring fewer jurors.
pub proof fn more_brings_more(outlooks: [Outlook], fewer: [Int], more: [Int], n: Int) {
  require 0 <= n <= outlooks.size, fewer.size == outlooks.size, more.size == outlooks.size
  require every i in 0..n { fewer[i] <= more[i] or outlooks[i].yield.qualified == 0 }
  claim numerator(outlooks, fewer, n) <= numerator(outlooks, more, n)

  if n > 0 { more_brings_more(outlooks, fewer, more, n - 1) }
}

// One more summons, to the area `at`, brings at most one more juror.
pub proof fn one_more_brings_at_most_one(
  outlooks: [Outlook],
  fewer: [Int],
  more: [Int],
  at: Int,
  n: Int,
) {
  require 0 <= n <= outlooks.size, fewer.size == outlooks.size, more.size == outlooks.size
  require every i in 0..n {
    more[i] <= fewer[i] + if i == at { 1 } else { 0 }
  }

  claim numerator(outlooks, more, n)
    <= numerator(outlooks, fewer, n) + if 0 <= at < n { denominator(outlooks, n) } else { 0 }

  if n > 0 {
    one_more_brings_at_most_one(outlooks, fewer, more, at, n - 1)
  }
}

// Mailing nothing never takes a juror away, and brings none unless something is ordered.
pub proof fn nobody_brings_none(outlooks: [Outlook], counts: [Int], n: Int) {
  require 0 <= n <= outlooks.size, counts.size == outlooks.size
  require every count in counts { count == 0 }
  claim numerator(outlooks, counts, n) >= 0
  claim if outlooks.all(area => area.qualified == 0 and area.awaited == 0) {
    numerator(outlooks, counts, n) == 0
  }

  if n > 0 { nobody_brings_none(outlooks, counts, n - 1) }
}

// Whether `after` is `before` once `count` more summonses have been ordered, and none has come
// back. Where the yield is zero, they needn't be awaited.
pub spec fn is_after_ordering(before: Outlook, count: Int, after: Outlook) -> Bool {
  after.yield == before.yield
    and after.qualified == before.qualified
    and (after.awaited == before.awaited + count or before.yield.qualified == 0)
}

// Summonses are expected to bring as many jurors once they're ordered as they were in the plan.
pub proof fn ordering_changes_no_expectation(
  before: [Outlook],
  counts: [Int],
  after: [Outlook],
  nobody: [Int],
  n: Int,
) {
  require 0 <= n <= before.size,
    counts.size == before.size,
    after.size == before.size,
    nobody.size == before.size
  require every i in 0..n {
    nobody[i] == 0 and is_after_ordering(before[i], counts[i], after[i])
  }

  claim numerator(after, nobody, n) == numerator(before, counts, n)
  claim denominator(after, n) == denominator(before, n)

  if n > 0 {
    ordering_changes_no_expectation(before, counts, after, nobody, n - 1)
  }
}
