type Positive = Int where it > 0

test "a fraction is kept in lowest terms" {
  expect Fraction(-14, 4) == Fraction(-7, 2)
  expect "{Fraction(-14, 4)} {Fraction(21, 3)} {Fraction(0, 9)}" == "-7/2 7 0"
  expect "{Fraction(-14, 4).numerator()} {Fraction(-14, 4).denominator()}" == "-7 2"
}

test "fractions compare by value" (a: Int, b: Positive, c: Int, d: Positive) {
  (left, right) = (i128(a) * d, i128(c) * b)
  expect Fraction(a, b).compare(Fraction(c, d)) == Int(left > right) - Int(left < right)
  expect (Fraction(a, b) == Fraction(c, d)) == (left == right)
}

test "a fraction rounds as it's told to" {
  expect Fraction(-7, 2).to_int(:floor) == -4
  expect Fraction(-7, 2).to_int(:ceiling) == -3
  expect Fraction(5, 2).to_int(:half_even) == 2
  expect Fraction(-7, 2).to_float() == -3.5
}

test "a fraction that's too large for an Int doesn't round to one" {
  expect Fraction.of_wholes(Whole(Int.max_value()).add(Whole(1)), Whole(1)).to_int(:floor) is none
}
