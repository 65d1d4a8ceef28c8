const one_edge = [Edge { from: 0, to: 1 }]

test "a broken edge is caught" {
  expect edges_hold([Fraction(1, 3), Fraction(1, 2)], one_edge)
  expect edges_hold([Fraction(1, 2), Fraction(1, 2)], one_edge)
  expect not edges_hold([Fraction(1, 2), Fraction(1, 3)], one_edge)
}
