// Whole numbers of any size.
//
// A value times two weights can pass 128 bits, but on most data it doesn't. So a Whole is an i128
// for as long as that's enough, and only then pays for a big.Integer.

part proofs/divisors, proofs/sums

import big

pub type Whole = small(i128) | large(Box<Large>)

// A number that's too big for an i128. So each Whole has one form, and == compares by value.
pub type Large { number: big.Integer }
  claim not (i128.min_value() <= @number.value() <= i128.max_value())

Large is Equal

Whole is Shown {
  fn text(self) -> Text { @to_big().decimal() }
}

// The number that this stands for, for use in claims.
pub spec fn Whole.exact(self) -> Int {
  match self {
    :small(n) => n
    :large(n) => n.value.number.value()
  }
}

pub proof fn Whole.equals_by_value(self, other: Whole) {
  claim (self == other) == (@exact() == other.exact())

  if self is :large(a) and other is :large(b) { a.value.number.equals_by_value(b.value.number) }
}

pub fn Whole.new(n: Int) -> Whole {
  claim result.exact() == n

  :small(n)
}

pub fn Whole.from_big(take n: big.Integer) -> Whole {
  claim result.exact() == (old n).value()

  if n.to_i128() is some(small) { :small(small) } else { :large(Box.of(Large { number: n })) }
}

pub fn Whole.to_big(self) -> big.Integer {
  claim result.value() == @exact()

  match self {
    :small(n) => big.Integer.from_i128(n)
    :large(n) => n.value.number
  }
}

pub fn Whole.add(self, other: Whole) -> Whole {
  claim result.exact() == @exact() + other.exact()

  if self is :small(a) and other is :small(b) and a.checked_add(b) is some(n) { return :small(n) }
  Whole.from_big(@to_big().add(other.to_big()))
}

pub fn Whole.sub(self, other: Whole) -> Whole {
  claim result.exact() == @exact() - other.exact()

  if self is :small(a) and other is :small(b) and a.checked_sub(b) is some(n) { return :small(n) }
  Whole.from_big(@to_big().sub(other.to_big()))
}

pub fn Whole.mul(self, other: Whole) -> Whole {
  claim result.exact() == @exact() * other.exact()

  if self is :small(a) and other is :small(b) and a.checked_mul(b) is some(n) { return :small(n) }
  Whole.from_big(@to_big().mul(other.to_big()))
}

// Returns -1, 0 or 1, as this number is less than, equal to or greater than the other.
pub fn Whole.compare(self, other: Whole) -> Int {
  claim result
    == if @exact() < other.exact() { -1 } else if @exact() > other.exact() { 1 } else { 0 }

  if self is :small(a) and other is :small(b) { return Int(a > b) - Int(a < b) }
  @to_big().compare(other.to_big())
}

pub fn Whole.sign(self) -> Int {
  claim result == if @exact() < 0 { -1 } else if @exact() > 0 { 1 } else { 0 }

  match self {
    :small(n) => Int(n > 0) - Int(n < 0)
    :large(n) => n.value.number.sign()
  }
}

pub fn Whole.abs(self) -> Whole {
  claim result.exact() == max(@exact(), -@exact())

  if @sign() < 0 { Whole(0).sub(self) } else { self }
}

// The greatest common divisor of two numbers that aren't negative, for use in claims.
pub spec fn exact_gcd(a: Int, b: Int) -> Int {
  require a >= 0, b >= 0
  decreases b

  claim result >= 0 and (result == 0) == (a == 0 and b == 0)

  if b == 0 { a } else { exact_gcd(b, a % b) }
}

pub spec fn is_in_lowest_terms(top: Int, bottom: Int) -> Bool {
  bottom > 0 and exact_gcd(max(top, -top), bottom) == 1
}

// Divides both numbers by their greatest common divisor.
pub fn without_common_factor(a: Whole, b: Whole) -> (Whole, Whole) {
  require b.sign() > 0

  claim result.0.exact() * b.exact() == a.exact() * result.1.exact()
  claim is_in_lowest_terms(result.0.exact(), result.1.exact())

  divisor = gcd(a.abs(), b)
  proof gcd_divides(max(a.exact(), -a.exact()), b.exact())
  (top, bottom) = (divide_evenly(a, divisor), divide_evenly(b, divisor))
  proof gcd_scales(max(top.exact(), -top.exact()), bottom.exact(), divisor.exact())
  (top, bottom)
}

// Returns a/b + c/d in lowest terms. It only looks for factors that the denominators share, so it
// takes linear time if either fraction is short, where reducing the plain sum would take quadratic.
pub fn sum_in_lowest_terms(a: Whole, b: Whole, c: Whole, d: Whole) -> (Whole, Whole) {
  proved require is_in_lowest_terms(a.exact(), b.exact()), is_in_lowest_terms(c.exact(), d.exact())

  claim result.0.exact() * (b.exact() * d.exact())
    == (a.exact() * d.exact() + c.exact() * b.exact()) * result.1.exact()
  claim is_in_lowest_terms(result.0.exact(), result.1.exact())

  common = gcd(b, d)
  proof gcd_divides(b.exact(), d.exact())
  (b_only, d_only) = (divide_evenly(b, common), divide_evenly(d, common))
  sum = a.mul(d_only).add(c.mul(b_only))
  (top, rest) = without_common_factor(sum, common)
  proof sum_is_reduced(
    a.exact(),
    b_only.exact(),
    c.exact(),
    d_only.exact(),
    common.exact(),
    top.exact(),
    rest.exact(),
  )
  (top, b_only.mul(d_only.mul(rest)))
}

// This is Euclid's method. The big package's own gcd isn't proved, and a few rounds are usually
// enough to bring both numbers down to an i128.
fn gcd(first: Whole, second: Whole) -> Whole {
  proved require first.exact() >= 0, second.exact() >= 0

  claim result.exact() == exact_gcd(first.exact(), second.exact())

  var a = copy first, b = second
  while b.sign() > 0 {
    invariant exact_gcd(a.exact(), b.exact()) == exact_gcd(first.exact(), second.exact())

    if a is :small(x) and b is :small(y) { return :small(small_gcd(x, y)) }
    remainder = divide_big(a, b).remainder
    (a, b) = (b, Whole.from_big(remainder))
  }

  a
}

fn small_gcd(first: i128, second: i128) -> i128 {
  require first >= 0, second >= 0

  claim result == exact_gcd(first, second)

  var a = first, b = second
  while b > 0 {
    decreases b

    (a, b) = (b, a % b)
  }

  a
}

fn divide_evenly(n: Whole, divisor: Whole) -> Whole {
  proved require divisor.exact() > 0, n.exact() % divisor.exact() == 0

  claim result.exact() * divisor.exact() == n.exact()

  if n is :small(x) and divisor is :small(y) { return :small(x / y) }
  Whole.from_big(divide_big(n, divisor).quotient)
}

fn divide_big(n: Whole, divisor: Whole) -> big.Division {
  proved require divisor.exact() > 0

  claim result.quotient.value() == n.exact() / divisor.exact()
  claim result.remainder.value() == n.exact() % divisor.exact()

  n.to_big().div_rem_truncated(divisor.to_big()) else panic("the divisor isn't 0")
}
