import /tests/shapes { chain }

fn round_unlimited(values: [Fraction], step: Int, rounding: Round) -> List<Int> {
  round(values, values.map(_ => Node { value: 0 }), [], step, rounding)
}

// Rounds nodes that are their own fit, since they satisfy every limit and form a rising chain.
fn round_chain(nodes: [Node], step: Int, rounding: Round) -> List<Int> {
  round(nodes.map(node => Fraction(node.value)), nodes, chain(nodes.size), step, rounding)
}

test "each value is rounded, in order" {
  expect round_unlimited([Fraction(22, 3), Fraction(-8), Fraction(5)], 5, :half_even) == [5, -10, 5]
}

test "a step below 1 is refused" {
  step = each(0, -1, Int.min_value())
  expect round_unlimited([Fraction(1)], step, :floor) fails :step_not_positive
}

test "the first value that's rounded out of range is named" {
  values = [0, Int.min_value(), Int.max_value(), Int.max_value()].map(n => Fraction(n))
  expect round_unlimited(values, 10, :floor) fails :rounded_out_of_range(1)
  expect round_unlimited(values, 10, :ceiling) fails :rounded_out_of_range(2)
}

test "a floor turns the values that it reaches upward, and no others" {
  nodes = [
    Node { value: 11 },
    Node { value: 11, floor: 11 },
    Node { value: 12 },
    Node { value: 21 },
  ]
  expect round_chain(nodes, 5, :half_even) == [10, 15, 15, 20]
}

test "a ceiling turns the values that lead to it downward, and no others" {
  nodes = [
    Node { value: -21 },
    Node { value: -12 },
    Node { value: -11, ceiling: -11 },
    Node { value: -11 },
  ]
  expect round_chain(nodes, 5, :half_even) == [-20, -15, -15, -10]
}

test "limits with no multiple between them are refused, whatever the rounding" {
  nodes = [Node { value: 12, floor: 11 }, Node { value: 12 }, Node { value: 13, ceiling: 14 }]
  expect round_chain(nodes, 5, each(Round.all)) fails :no_multiple_between(Clash {
    floor_node: 0,
    floor: 11,
    ceiling_node: 2,
    ceiling: 14,
    path: [0, 1],
  })
}

test "a limit can turn a value out of range" {
  (low, high) = (Int.min_value(), Int.max_value())
  expect round_chain(
    [Node { value: 0 }, Node { value: high, floor: high }],
    10,
    :down,
  ) fails :rounded_out_of_range(1)
  expect round_chain([Node { value: low, ceiling: low }], 10, :down) fails :rounded_out_of_range(0)
}

test "a value that's out of range as asked comes before a clash, and one that's turned comes after" {
  nodes = [
    Node { value: 1, floor: 1, ceiling: 1 },
    Node { value: Int.max_value(), floor: Int.max_value() },
  ]
  expect round_chain(nodes, 10, :up) fails :rounded_out_of_range(1)
  expect round_chain(nodes, 10, :down) fails :no_multiple_between(_)
}

test "a refusal says what's wrong" {
  expect "{StepProblem.step_not_positive}" == "the step isn't positive"
  expect "{StepProblem.rounded_out_of_range(3)}"
    == "the rounded value of node 3 doesn't fit in 64 bits"

  clash = Clash { floor_node: 1, floor: 11, ceiling_node: 3, ceiling: 14, path: [3] }
  expect "{StepProblem.no_multiple_between(clash)}"
    == "no multiple of the step lies between node 1's floor of 11 and node 3's ceiling of 14"
}
