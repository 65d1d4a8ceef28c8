import isotonic { Fraction, least_squares, least_worst_change }
import random
import ./helpers { larger_count, random_graph, shown, unweighted, weighted }
import ./model { Ratio }
import ./shapes { arrows, chain }

test "the total change is the new weighted total minus the old" {
  fit = least_worst_change(unweighted([3, 0, 0, 5, 20, 20, 10]), chain(7))
  expect shown(fit) == "3/2 3/2 3/2 5 15 15 15"
  expect fit.block_changes == [Fraction(3, 2), Fraction(0), Fraction(-5)]
  expect fit.total_change() == Fraction(-7, 2)
  expect least_worst_change([], []).total_change() == Fraction(0)
}

test "two fits with the same worst change can have different totals" {
  nodes = weighted([(1000, 100), (990, 1), (10000, 1), (0, 1)])
  edges = arrows([(0, 1), (0, 3), (2, 3)])
  (by_worst, by_squares) = (least_worst_change(nodes, edges), least_squares(nodes, edges))
  expect shown(by_worst) == "990 990 5000 5000" and by_worst.total_change() == Fraction(-1000)
  expect shown(by_squares) == "100990/101 100990/101 5000 5000"
  expect by_squares.total_change() == Fraction(0)
  expect by_worst.worst_change == Fraction(5000) and by_squares.worst_change == Fraction(5000)
}

test "the total change agrees with adding up the nodes one by one" (seed: u64) {
  var rng = random.new(seed)
  (nodes, edges) = random_graph(edit rng, larger_count)
  expect least_squares(nodes, edges).total_change() == Fraction(0)

  fit = least_worst_change(nodes, edges)
  expect Ratio.of(fit.total_change()).compare(model.total_change(nodes, fit.values)) == 0
}

test "many separate conflicts give a long total, which is still exact" {
  // Each three nodes in a row are one conflict, with a denominator of their own.
  nodes =
    weighted(List.filled_by(900, at => (at / 3 * 10 + [7, 0, 0][at % 3], (1 << 40) + at * at)))
  fit = least_worst_change(nodes, chain(900))
  total = fit.total_change()
  expect total.denominator().magnitude.bit_length() > 5000 and total.to_float() > 0.0
  expect Ratio.of(total).compare(model.total_change(nodes, fit.values)) == 0
}
