// Exact fractions, in lowest terms.

part proofs/rounding

import big
import ./whole { Whole, is_in_lowest_terms, without_common_factor }

pub type Fraction { internal readonly top: Whole, internal readonly bottom: Whole }
  where bottom.sign() > 0
  claim is_in_lowest_terms(@top.exact(), @bottom.exact())

// Lowest terms make equal fractions equal field by field. That doesn't hold for their order, which
// is why there's `compare` and no <.
Fraction is Equal

pub proof fn Fraction.equals_by_value(self, other: Fraction) {
  claim (self == other) == (@is_at_most(other) and other.is_at_most(self))

  if @is_at_most(other) and other.is_at_most(self) {
    whole.lowest_terms_are_unique(
      @top.exact(),
      @bottom.exact(),
      other.top.exact(),
      other.bottom.exact(),
    )
    @top.equals_by_value(other.top)
    @bottom.equals_by_value(other.bottom)
  }
}

// Prints as "7", or as "-7/2".
Fraction is Shown {
  fn text(self) -> Text {
    if @bottom == Whole(1) { "{@top}" } else { "{@top}/{@bottom}" }
  }
}

pub fn Fraction.new(numerator: Int, denominator: Int = 1) -> Fraction {
  require denominator > 0

  claim result.top.exact() * denominator == numerator * result.bottom.exact()

  Fraction.of_wholes(Whole(numerator), Whole(denominator))
}

internal fn Fraction.of_wholes(numerator: Whole, denominator: Whole) -> Fraction {
  require denominator.sign() > 0

  claim result.top.exact() * denominator.exact() == numerator.exact() * result.bottom.exact()

  (top, bottom) = without_common_factor(numerator, denominator)
  Fraction { top, bottom }
}

pub fn Fraction.numerator(self) -> big.Integer {
  claim result.value() == @top.exact()

  @top.to_big()
}

// This is always positive.
pub fn Fraction.denominator(self) -> big.Integer {
  claim result.value() == @bottom.exact()

  @bottom.to_big()
}

fn Fraction.add(self, other: Fraction) -> Fraction {
  claim result.top.exact() * (@bottom.exact() * other.bottom.exact())
    == (@top.exact() * other.bottom.exact() + other.top.exact() * @bottom.exact())
      * result.bottom.exact()

  (top, bottom) = whole.sum_in_lowest_terms(@top, @bottom, other.top, other.bottom)
  Fraction { top, bottom }
}

internal fn sum(terms: [Fraction]) -> Fraction {
  var total = Fraction(0)
  for term in terms { total = total.add(term) }
  total
}

// Whether this is no greater than the other, for use in claims.
pub spec fn Fraction.is_at_most(self, other: Fraction) -> Bool {
  @top.exact() * other.bottom.exact() <= other.top.exact() * @bottom.exact()
}

// Returns -1, 0 or 1, as this fraction is less than, equal to or greater than the other.
pub fn Fraction.compare(self, other: Fraction) -> Int {
  claim (result <= 0) == @is_at_most(other)
  claim (result >= 0) == other.is_at_most(self)
  claim -1 <= result <= 1

  @top.mul(other.bottom).compare(other.top.mul(@bottom))
}

// Whether there's a limit, and this is equal to it.
internal fn Fraction.is_at(self, limit: Int?) -> Bool {
  claim result == (limit is some(n) and @top.exact() == n * @bottom.exact())

  limit is some(n) and @compare_int(n) == 0
}

internal fn Fraction.compare_int(self, n: Int) -> Int {
  claim (result <= 0) == (@top.exact() <= n * @bottom.exact())
  claim (result >= 0) == (@top.exact() >= n * @bottom.exact())

  @top.compare(Whole(n).mul(@bottom))
}

// Rounds to a whole number, or returns none if that's too large for an Int, which a fitted value
// never is. Values that are all rounded in the same way still satisfy every edge.
pub fn Fraction.to_int(self, rounding: Round) -> Int? {
  claim if result is some(n) {
    big.is_rounded_quotient(n, @top.exact(), @bottom.exact(), rounding)
  }

  claim if Int.min_value() * @bottom.exact() <= @top.exact() <= Int.max_value() * @bottom.exact() {
    result is not none
  }

  rounded = @numerator().div_rounded(@denominator(), rounding) else panic("the bottom isn't 0")
  rounded.to_int()
}

pub proof fn rounding_keeps_order(low: Fraction, high: Fraction, rounding: Round) {
  require low.is_at_most(high)

  claim if low.to_int(rounding) is some(a) and high.to_int(rounding) is some(b) { a <= b }

  if low.to_int(rounding) is some(a) and high.to_int(rounding) is some(b) {
    multiples_keep_order(a, b, low, high, 1, rounding)
  }
}

// Whether rounding this once, to a multiple of the step, gives n. It's for use in claims.
pub spec fn Fraction.rounds_to(self, n: Int, step: Int, rounding: Round) -> Bool {
  step > 0
    and n % step == 0
    and big.is_rounded_quotient(n / step, @top.exact(), @bottom.exact() * step, rounding)
}

// Whether that multiple fits in an Int.
pub spec fn Fraction.rounds_in_range(self, step: Int, rounding: Round) -> Bool {
  any n: Int { @rounds_to(n, step, rounding) }
}

// Rounds once to a multiple of the step, or returns none if that's too large for an Int.
internal fn Fraction.to_multiple(self, step: Int, rounding: Round) -> Int? {
  require step > 0

  claim if result is some(n) { @rounds_to(n, step, rounding) }
  claim (result is not none) == @rounds_in_range(step, rounding)

  count = @numerator().div_rounded(@denominator().mul_int(step), rounding)
    else panic("neither the bottom nor the step is 0")
  proof only_multiple(self, count.value(), step, rounding)
  count.mul_int(step).to_int()
}

// Returns the nearest float.
pub fn Fraction.to_float(self) -> F64 {
  @numerator().divide_to_float(@denominator()) else panic("no fraction here is near 2^1024")
}
