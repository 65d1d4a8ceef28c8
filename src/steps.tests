test "each value is rounded, in order" {
  expect round([Fraction(22, 3), Fraction(-8), Fraction(5)], 5, :half_even) == [5, -10, 5]
}

test "a step below 1 is refused" {
  expect round([Fraction(1)], each(0, -1, Int.min_value()), :floor) fails :step_not_positive
}

test "the first value that's rounded out of range is named" {
  values = [0, Int.min_value(), Int.max_value(), Int.max_value()].map(n => Fraction(n))
  expect round(values[..], 10, :floor) fails :rounded_out_of_range(1)
  expect round(values[..], 10, :ceiling) fails :rounded_out_of_range(2)
}

test "a refusal says what's wrong" {
  expect "{StepProblem.step_not_positive}" == "the step isn't positive"
  expect "{StepProblem.rounded_out_of_range(3)}"
    == "the rounded value of node 3 doesn't fit in 64 bits"
}
