type Positive = Int where it > 0

test "a fraction is kept in lowest terms" {
  expect Fraction(-14, 4) == Fraction(-7, 2)
  expect "{Fraction(-14, 4)} {Fraction(21, 3)} {Fraction(0, 9)}" == "-7/2 7 0"
  expect "{Fraction(-14, 4).numerator()} {Fraction(-14, 4).denominator()}" == "-7 2"
}

test "fractions compare by value" (a: Int, b: Positive, c: Int, d: Positive) {
  (left, right) = (i128(a) * d, i128(c) * b)
  expect Fraction(a, b).compare(Fraction(c, d)) == Int(left > right) - Int(left < right)
  expect (Fraction(a, b) == Fraction(c, d)) == (left == right)
}

test "a sum is exact, and in lowest terms" (
  a: Int,
  b: Positive,
  c: Int,
  d: Positive,
  common: Positive,
) {
  (first, second) = (Whole(b).mul(Whole(common)), Whole(d).mul(Whole(common)))
  expect Fraction.of_wholes(Whole(a), first).add(Fraction.of_wholes(Whole(c), second))
    == Fraction.of_wholes(Whole(a).mul(second).add(Whole(c).mul(first)), first.mul(second))
}

test "a fraction rounds as it's told to" {
  expect Fraction(-7, 2).to_int(:floor) == -4
  expect Fraction(-7, 2).to_int(:ceiling) == -3
  expect Fraction(5, 2).to_int(:half_even) == 2
  expect Fraction(-7, 2).to_float() == -3.5
}

test "a fraction that's too large for an Int doesn't round to one" {
  expect Fraction.of_wholes(Whole(Int.max_value()).add(Whole(1)), Whole(1)).to_int(:floor) is none
}

test "a fraction is rounded to a multiple once, and not by way of a whole number" {
  expect Fraction(5573, 5).to_int(:half_up) == 1115
  expect Fraction(5573, 5).to_multiple(10, :half_up) == 1110
  expect Fraction(1115).to_multiple(10, :half_up) == 1120
}

test "a step of 1 rounds to a whole number" (top: Int, bottom: Positive, rounding: Round) {
  expect Fraction(top, bottom).to_multiple(1, rounding) == Fraction(top, bottom).to_int(rounding)
}

test "a multiple stays as it is" (n: Int, step: Positive, rounding: Round) {
  multiple = n - n % step
  expect Fraction(multiple).to_multiple(step, rounding) == multiple
}

test "a multiple has to fit in an Int" {
  (low, high) = (Int.min_value(), Int.max_value())
  expect Fraction(high).to_multiple(2, :floor) == high - 1
  expect Fraction(high).to_multiple(2, :ceiling) is none
  expect Fraction(low + 1).to_multiple(2, :floor) == low
  expect Fraction(low).to_multiple(high, :ceiling) == -high
  expect Fraction(low).to_multiple(high, :floor) is none
}

test "numbers beyond 64 and 128 bits are printed in full" {
  huge = Whole(Int.min_value()).mul(Whole(Int.min_value())).mul(Whole(Int.min_value()))
  digits = "784637716923335095479473677900958302012794430558004314112"
  expect "{Fraction.of_wholes(huge, Whole(1))}" == "-{digits}"
  expect "{Fraction.of_wholes(Whole(3), huge.abs())}" == "3/{digits}"
}

test "a float is rounded once, and a tie goes to the even one" {
  // Rounding the numerator first would give 1286742750677284.5.
  expect Fraction((1 << 53) + 1, 7).to_float() == 1286742750677284.75
  expect Fraction((1 << 53) + 1).to_float() == 9007199254740992.0
  expect Fraction((1 << 53) + 3).to_float() == 9007199254740996.0
  expect Fraction(0).to_float().bits() == 0
}

// How far the positive float with these bits is from top / bottom, times bottom and 2^1075.
fn float_error(bits: u64, top: big.Integer, bottom: big.Integer) -> big.Integer {
  digits = Int((bits & ((1 << 52) - 1)) | (1 << 52))
  bottom.mul_int(digits).shl(Int(bits >> 52)).sub(top.shl(1075)).abs()
}

type Factors = List<Positive> where it.size <= 4

fn product(factors: Factors) -> Whole {
  var total = Whole(1)
  for factor in factors { total = total.mul(Whole(factor)) }
  total
}

fn expect_nearest_float(top: Whole, bottom: Whole) {
  float = Fraction.of_wholes(top, bottom).to_float()
  expect float > 0.0 and Fraction.of_wholes(Whole(0).sub(top), bottom).to_float() == -float

  error = float_error(float.bits(), top.to_big(), bottom.to_big())
  for neighbor in [float.bits() - 1, float.bits() + 1] {
    expect error.compare(float_error(neighbor, top.to_big(), bottom.to_big())) <= 0
  }
}

test "no other float is nearer" (above: Factors, below: Factors) {
  expect_nearest_float(product(above), product(below))
}

test "no other float is nearer, on either side of 64 and 128 bits" {
  top = product(List.filled(each(0..=4), Int.max_value())).add(Whole(each(0, 1)))
  bottom = product(List.filled(each(0..=4), 5_555_555_555_555_555_557)).mul(Whole(each(1, 3)))
  expect_nearest_float(top, bottom)
}
