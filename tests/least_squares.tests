import isotonic { Block, Edge, Fraction, Node, least_squares }
import random
import ./helpers { random_limited_graph, shown, unweighted, weighted }
import ./model { LargeNode, Pairs, Ratio, SmallNode, small_count }
import ./shapes { arrows, chain }

test "only the nodes that conflict are pooled" {
  expect shown(least_squares(unweighted([1, 5, 2, 9]), chain(4))) == "1 7/2 7/2 9"
}

test "a heavy node moves less" {
  expect shown(least_squares(weighted([(10, 9), (0, 1)]), chain(2))) == "9 9"
}

test "a pool takes in a neighbor that it comes to conflict with" {
  expect shown(least_squares(unweighted([4, 5, 0, 8]), chain(4))) == "3 3 3 8"
}

test "a node that's pulled down frees its other successor" {
  expect shown(least_squares(unweighted([10, 6, 0]), arrows([(0, 1), (0, 2)]))) == "5 6 5"
}

test "nodes on a cycle get equal values" {
  edges = arrows([(0, 1), (1, 2), (2, 0), (2, 3)])
  expect shown(least_squares(unweighted([1, 2, 4, 9]), edges)) == "7/3 7/3 7/3 9"
}

test "a graph may be empty, or have loops and repeated edges" {
  expect shown(least_squares([], [])) == ""
  expect shown(least_squares(unweighted([3, 0]), arrows([(0, 0), (0, 1), (0, 1)]))) == "3/2 3/2"
}

test "the largest numbers are exact" {
  (low, high) = (Int.min_value(), Int.max_value())
  expect shown(least_squares(weighted([(high, high), (low, high)]), chain(2))) == "-1/2 -1/2"

  fit = least_squares(weighted([(high, high), (high, high), (high, high), (low, 1)]), chain(4))
  expect "{fit.values[3]}" == "255211775190703847532967351315842727939/27670116110564327422"
}

test "a ceiling frees the nodes that clipping would leave pooled too high" {
  var nodes = unweighted([12, 6, 0])
  nodes[0].ceiling = 2
  fit = least_squares(nodes, chain(3))
  expect shown(fit) == "2 3 3"
  expect fit.worst_change == Fraction(10) and fit.total_change() == Fraction(-10)
  expect fit.blocks == [
    Block { value: Fraction(2), nodes: [0], edges: [], at_ceiling: [0] },
    Block { value: Fraction(3), nodes: [1, 2], edges: [1] },
  ]
}

// A cube can't be peeled, so it's cut by push-relabel.
const cube_nodes = unweighted([7, 1, 9, 2, 3, 12, 4, 10])

const cube_edges = arrows([(0, 1), (0, 2), (0, 4), (1, 3), (1, 5), (2, 3)])
  + arrows([(2, 6), (3, 7), (4, 5), (4, 6), (5, 7), (6, 7)])

test "a cube is split at its means" {
  fit = least_squares(cube_nodes, cube_edges)
  expect shown(fit) == "11/3 11/3 5 5 11/3 11 5 11"
  expect fit.blocks.map(block => block.edges) == [[0, 2], [5, 6], [10]]
}

test "a cube is split at its limits" {
  var nodes = copy cube_nodes
  nodes[4].floor = 6
  nodes[7].ceiling = 9
  fit = least_squares(nodes, cube_edges)
  expect shown(fit) == "4 4 11/2 11/2 6 9 6 9"
  expect fit.blocks.flat_map(block => block.at_floor) == [4]
  expect fit.blocks.flat_map(block => block.at_ceiling) == [7]
  expect fit.block_changes == [0, 0, 5, -4].map(n => Fraction(n))
  expect fit.total_change() == Fraction(1) and fit.worst_change == Fraction(7, 2)
}

test "bad input is refused" {
  expect least_squares(weighted([(1, 0)]), []) fails :weight_not_positive(0)
  expect least_squares(unweighted([1]), chain(2)) fails :edge_out_of_range(0)
}

fn expect_as_model(nodes: [Node], edges: [Edge]) {
  fit = least_squares(nodes, edges)
  for node, value in model.least_squares_values(nodes, edges) {
    expect Ratio.of(fit.values[node]).compare(value) == 0
  }

  changes =
    List.filled_by(small_count, node => model.change(nodes[node], Ratio.of(fit.values[node])))
  expect changes.map(change => change.compare(Ratio.of(fit.worst_change))).max() == 0
}

test "small numbers agree with the formula" (nodes: [SmallNode; small_count], pairs: Pairs) {
  expect_as_model(nodes.map(drawn => drawn.node()), model.edges_of(pairs))
}

test "large numbers agree with the formula" (nodes: [LargeNode; small_count], pairs: Pairs) {
  expect_as_model(nodes.map(drawn => drawn.node()), model.edges_of(pairs))
}

test "a fit with limits is the best of all the ways to pool the nodes" (seed: u64) {
  var rng = random.new(seed)
  for _ in 0..5 {
    (nodes, edges) = random_limited_graph(edit rng, small_count)
    fit = least_squares(nodes, edges)
    best = model.limited_squares_values(nodes, edges) else panic("the limits can be met")
    for node, value in best { expect Ratio.of(fit.values[node]).compare(value) == 0 }
  }
}
