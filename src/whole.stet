// Whole numbers of any size.
//
// A value times two weights can pass 128 bits, but on most data it doesn't. So a Whole is an i128
// for as long as that's enough, and only then pays for a big.Integer.

import big

// The functions here only make a `large` that's too big for an i128, so == compares by value.
pub type Whole = small(i128) | large(Box<big.Integer>)

Whole is Shown {
  fn text(self) -> Text { @to_big().decimal() }
}

// The number that this stands for, for use in claims.
pub spec fn Whole.exact(self) -> Int {
  match self {
    :small(n) => n
    :large(n) => n.value.value()
  }
}

pub fn Whole.new(n: Int) -> Whole {
  claim result.exact() == n

  :small(n)
}

pub fn Whole.from_big(take n: big.Integer) -> Whole {
  claim result.exact() == (old n).value()

  if n.to_i128() is some(small) { :small(small) } else { :large(Box.of(n)) }
}

pub fn Whole.to_big(self) -> big.Integer {
  claim result.value() == @exact()

  match self {
    :small(n) => big.Integer.from_i128(n)
    :large(n) => n.value
  }
}

pub fn Whole.add(self, other: Whole) -> Whole {
  claim result.exact() == @exact() + other.exact()

  if self is :small(a) and other is :small(b) and a.checked_add(b) is some(n) { return :small(n) }
  Whole.from_big(@to_big().add(other.to_big()))
}

pub fn Whole.sub(self, other: Whole) -> Whole {
  claim result.exact() == @exact() - other.exact()

  if self is :small(a) and other is :small(b) and a.checked_sub(b) is some(n) { return :small(n) }
  Whole.from_big(@to_big().sub(other.to_big()))
}

pub fn Whole.mul(self, other: Whole) -> Whole {
  claim result.exact() == @exact() * other.exact()

  if self is :small(a) and other is :small(b) and a.checked_mul(b) is some(n) { return :small(n) }
  Whole.from_big(@to_big().mul(other.to_big()))
}

// Returns -1, 0 or 1, as this number is less than, equal to or greater than the other.
pub fn Whole.compare(self, other: Whole) -> Int {
  claim result
    == if @exact() < other.exact() { -1 } else if @exact() > other.exact() { 1 } else { 0 }

  if self is :small(a) and other is :small(b) { return Int(a > b) - Int(a < b) }
  @to_big().compare(other.to_big())
}

pub fn Whole.sign(self) -> Int {
  claim result == if @exact() < 0 { -1 } else if @exact() > 0 { 1 } else { 0 }

  match self {
    :small(n) => Int(n > 0) - Int(n < 0)
    :large(n) => n.value.sign()
  }
}

pub fn Whole.abs(self) -> Whole {
  claim result.exact() == max(@exact(), -@exact())

  if @sign() < 0 { Whole(0).sub(self) } else { self }
}

// Divides both numbers by their greatest common divisor. They can't both be 0.
pub fn without_common_factor(a: Whole, b: Whole) -> (Whole, Whole) {
  if a.abs() is :small(x) and b.abs() is :small(y) {
    divisor = gcd(x, y)
    return (:small(x / divisor * a.sign()), :small(y / divisor * b.sign()))
  }

  divisor = a.to_big().magnitude.gcd(b.to_big().magnitude).to_integer()
  (divide_big(a, divisor), divide_big(b, divisor))
}

fn gcd(first: i128, second: i128) -> i128 {
  require first >= 0, second >= 0

  var a = first, b = second
  while b > 0 {
    decreases b

    (a, b) = (b, a % b)
  }

  a
}

fn divide_big(n: Whole, divisor: big.Integer) -> Whole {
  division = n.to_big().div_rem_truncated(divisor) else panic("the divisor isn't 0")
  Whole.from_big(division.quotient)
}
