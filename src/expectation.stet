// The number of qualified jurors that a mailing is expected to bring, as an exact fraction. Each
// area's yield has its own denominator, so a few areas are enough to outgrow any fixed width.
import big { Integer, Nat }
import json { Json }

// The fraction of an area's summonses that come back qualified.
pub data Yield { qualified: Int, mailed: Int } where 0 <= qualified <= mailed and mailed >= 1
pub Yield is Json

// The sum of `counts[i] * yields[i]` over the first `n` areas is `numerator / denominator`, by the
// school rule that a/b + c/d = (ad + cb) / bd.
pub spec fn numerator(yields: [Yield], counts: [Int], n: Int) -> Int {
  if n <= 0 or n > yields.size or n > counts.size { return 0 }
  numerator(yields, counts, n - 1) * yields[n - 1].mailed
    + counts[n - 1] * yields[n - 1].qualified * denominator(yields, n - 1)
}

pub spec fn denominator(yields: [Yield], n: Int) -> Int {
  claim result >= 1

  if n <= 0 or n > yields.size { 1 } else { denominator(yields, n - 1) * yields[n - 1].mailed }
}

// Whether sending `counts[i]` summonses to each area is expected to bring `jurors` or more.
pub spec fn covers(yields: [Yield], counts: [Int], jurors: Int) -> Bool {
  numerator(yields, counts, yields.size) >= jurors * denominator(yields, yields.size)
}

pub data Fraction { numerator: Integer, denominator: Integer }

pub fn expected_jurors(yields: [Yield], counts: [Int]) -> Fraction {
  require counts.size == yields.size
  claim result.numerator.value() == numerator(yields, counts, yields.size)
  claim result.denominator.value() == denominator(yields, yields.size)

  var top = Integer.from_int(0), bottom = Integer.from_int(1)
  for i, area in yields {
    // The fraction is the sum for the areas so far.
    invariant top.value() == numerator(yields, counts, i)
    invariant bottom.value() == denominator(yields, i)

    top = top.mul_int(area.mailed).add(bottom.mul_int(counts[i]).mul_int(area.qualified))
    bottom = bottom.mul_int(area.mailed)
  }

  Fraction { numerator: top, denominator: bottom }
}

pub fn Fraction.is_at_least(self, whole: Int) -> Bool {
  claim result == (@numerator.value() >= whole * @denominator.value())

  @numerator.compare(@denominator.mul_int(whole)) >= 0
}

// Whether `text` is two numbers with a slash between them, which make the fraction `top / bottom`.
pub spec fn spells(text: [u8], top: Int, bottom: Int) -> Bool {
  any shown: Fraction {
    text
        == signed_decimal(shown.numerator.value()) + "/" + signed_decimal(shown.denominator.value())
      and shown.denominator.value() >= 1
      and shown.numerator.value() * bottom == top * shown.denominator.value()
  }
}

// Returns the fraction in lowest terms, as in "7/2" or "3/1".
pub fn Fraction.text(self) -> Text {
  proved require @denominator.value() >= 1
  claim spells(result, @numerator.value(), @denominator.value())

  shown = @cancel(@numerator.magnitude.gcd(@denominator.magnitude))
  "{shown.numerator.decimal()}/{shown.denominator.decimal()}"
}

// Divides both parts by `factor`, if it goes into both. So the value stays the same whatever `gcd`
// returns, which its library hasn't proved.
fn Fraction.cancel(self, take factor: Nat) -> Fraction {
  proved require @denominator.value() >= 1
  claim result.denominator.value() >= 1
  claim result.numerator.value() * @denominator.value()
    == @numerator.value() * result.denominator.value()

  divisor = factor.to_integer()
  top = @numerator.div_rem_floor(divisor) else return self
  bottom = @denominator.div_rem_floor(divisor) else return self
  if not top.remainder.is_zero() or not bottom.remainder.is_zero() { return self }
  Fraction { numerator: top.quotient, denominator: bottom.quotient }
}

pub fn Fraction.rounded_down(self) -> Int {
  proved require @denominator.value() >= 1
  claim result * @denominator.value() <= @numerator.value() < (result + 1) * @denominator.value()

  division = @numerator.div_rem_floor(@denominator) else panic("a denominator is never zero")
  division.quotient.to_int() else panic("no mailing brings that many jurors")
}

// More summonses never bring fewer jurors.
pub proof fn more_brings_more(yields: [Yield], fewer: [Int], more: [Int], n: Int) {
  require 0 <= n <= yields.size, fewer.size == yields.size, more.size == yields.size
  require every i in 0..n { fewer[i] <= more[i] or yields[i].qualified == 0 }
  claim numerator(yields, fewer, n) <= numerator(yields, more, n)

  if n > 0 { more_brings_more(yields, fewer, more, n - 1) }
}

// One more summons, to the area `at`, brings at most one more juror.
pub proof fn one_more_brings_at_most_one(
  yields: [Yield],
  fewer: [Int],
  more: [Int],
  at: Int,
  n: Int,
) {
  require 0 <= n <= yields.size, fewer.size == yields.size, more.size == yields.size
  require every i in 0..n {
    more[i] <= fewer[i] + if i == at { 1 } else { 0 }
  }

  claim numerator(yields, more, n)
    <= numerator(yields, fewer, n) + if 0 <= at < n { denominator(yields, n) } else { 0 }

  if n > 0 { one_more_brings_at_most_one(yields, fewer, more, at, n - 1) }
}

pub proof fn nobody_brings_none(yields: [Yield], counts: [Int], n: Int) {
  require 0 <= n <= yields.size, counts.size == yields.size
  require every count in counts { count == 0 }
  claim numerator(yields, counts, n) == 0

  if n > 0 { nobody_brings_none(yields, counts, n - 1) }
}
