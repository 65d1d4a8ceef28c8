// Products of three Ints fall on both sides of an i128's limits.
fn product(factors: [Int; 3]) -> big.Integer {
  big.Integer.from_int(factors[0]).mul_int(factors[1]).mul_int(factors[2])
}

test "arithmetic agrees with big integers" (first: [Int; 3], second: [Int; 3]) {
  (x, y) = (product(first), product(second))
  (a, b) = (Whole.from_big(x), Whole.from_big(y))
  expect a.add(b) == Whole.from_big(x.add(y))
  expect a.sub(b) == Whole.from_big(x.sub(y))
  expect a.mul(b) == Whole.from_big(x.mul(y))
  expect a.compare(b) == x.compare(y)
}

test "a number that outgrows an i128 and shrinks again equals what it was" {
  largest = Whole.small(i128.max_value())
  expect "{largest.add(Whole(1))}" == "170141183460469231731687303715884105728"
  expect largest.add(Whole(1)).sub(Whole(1)) == largest
  expect Whole.small(i128.min_value()).abs() == largest.add(Whole(1))
}

test "a common factor is removed, whatever its size" {
  large = Whole.small(i128.max_value()).mul(Whole(1000))
  factor = each(Whole(1), Whole(6), Whole.small(i128.min_value()).abs(), large)
  expect without_common_factor(factor.mul(Whole(-1)), factor) == (Whole(-1), Whole(1))
  expect without_common_factor(factor.mul(Whole(10)), factor.mul(Whole(21)))
    == (Whole(10), Whole(21))
  expect without_common_factor(Whole(0), factor) == (Whole(0), Whole(1))
}

test "the gcd agrees with the big package's" (first: [Int; 3], second: [Int; 3], common: [Int; 3]) {
  (x, y) = (product(first).mul(product(common)).abs(), product(second).mul(product(common)).abs())
  expect gcd(Whole.from_big(x), Whole.from_big(y)).to_big().magnitude
    == x.magnitude.gcd(y.magnitude)
}
