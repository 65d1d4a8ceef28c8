import isotonic { Edge, Fraction, Node, least_squares, least_worst_change }
import random
import ./helpers { random_limited_graph, shown, unweighted, weighted }
import ./model { LargeNode, Pairs, Ratio, SmallNode, small_count }
import ./shapes { arrows, chain }

test "an outlier is met halfway, however many nodes it's up against" {
  nodes = unweighted([12, 0, 0, 0])
  fit = least_worst_change(nodes, chain(4))
  expect shown(fit) == "6 6 6 6" and fit.worst_change == Fraction(6)
  expect least_squares(nodes, chain(4)).worst_change == Fraction(9)
}

test "the costliest conflict needn't be the widest" {
  fit = least_worst_change(weighted([(20, 1), (10, 5), (0, 5)]), chain(3))
  expect shown(fit) == "5 5 5" and fit.worst_change == Fraction(25)
}

test "a large conflict doesn't loosen a small one further along" {
  nodes = weighted([(10, 9), (0, 1), (50, 1), (9000, 1), (1000, 1)])
  expect shown(least_worst_change(nodes, chain(5))) == "9 9 50 5000 5000"
}

test "two conflicts that only touch at a tie are settled separately" {
  nodes = weighted([(10, 1), (0, 9), (90, 1), (10, 1)])
  expect shown(least_worst_change(nodes, chain(4))) == "1 1 50 50"
}

test "two conflicts that share a node have one limit" {
  // By themselves, the first two nodes would meet at 1.
  edges = arrows([(0, 1), (0, 2)])
  expect shown(least_worst_change(weighted([(10, 1), (0, 9), (-90, 1)]), edges)) == "-40 0 -40"

  nodes = weighted([(10, 1), (0, 9), (9, 1), (109, 1)])
  expect shown(least_worst_change(nodes, edges + arrows([(3, 2)]))) == "5 5 59 59"
}

test "a node with room to spare keeps its value" {
  edges = arrows([(0, 1), (0, 2)])
  expect shown(least_worst_change(unweighted([10, 8, 0]), edges)) == "5 8 5"
}

test "a node that was raised moves back before one that was lowered" {
  // Going halfway leaves the first two nodes at 50 and 70, and either could close the gap.
  edges = arrows([(0, 1), (0, 2), (3, 2)])
  expect shown(least_worst_change(unweighted([100, 40, 0, 200]), edges)) == "50 50 100 100"
}

test "a node stays where it is if the one it conflicts with has to come down to it anyway" {
  edges = arrows([(0, 1), (0, 2)])
  expect shown(least_worst_change(unweighted([100, 60, 0]), edges)) == "50 60 50"
}

test "nodes on a cycle get equal values" {
  edges = arrows([(0, 1), (1, 2), (2, 0), (2, 3)])
  expect shown(least_worst_change(unweighted([1, 2, 4, 9]), edges)) == "5/2 5/2 5/2 9"
}

test "a graph may be empty, or have loops and repeated edges" {
  expect least_worst_change([], []).worst_change == Fraction(0)
  edges = arrows([(0, 0), (0, 1), (0, 1)])
  expect shown(least_worst_change(unweighted([3, 0]), edges)) == "3/2 3/2"
}

test "the largest numbers are exact" {
  (low, high) = (Int.min_value(), Int.max_value())
  fit = least_worst_change(weighted([(high, high), (low, high)]), chain(2))
  expect shown(fit) == "-1/2 -1/2"
  expect "{fit.worst_change}" == "170141183460469231704017187605319778305/2"
}

test "a limit on one conflict doesn't loosen another" {
  var nodes = unweighted([100, 60, 0, 5, 2])
  nodes[2].ceiling = 30
  fit = least_worst_change(nodes, arrows([(0, 1), (0, 2), (3, 4)]))
  expect shown(fit) == "30 60 30 7/2 7/2"
  expect fit.blocks[0].nodes == [0, 2] and fit.blocks[0].at_ceiling == [2]
  expect fit.worst_change == Fraction(70) and fit.total_change() == Fraction(-40)
}

test "two conflicts that only share a floor are settled separately" {
  var nodes = weighted([(-100, 1), (10, 1), (0, 9), (1000, 1), (0, 1)])
  nodes[0].floor = 2
  expect shown(least_worst_change(nodes, arrows([(0, 1), (1, 2), (0, 3), (3, 4)])))
    == "2 2 2 500 500"
}

test "bad input is refused" {
  expect least_worst_change(weighted([(1, 0)]), []) fails :weight_not_positive(0)
  expect least_worst_change(unweighted([1]), chain(2)) fails :edge_out_of_range(0)
}

fn expect_as_model(nodes: [Node], edges: [Edge]) {
  fit = least_worst_change(nodes, edges)
  least = model.least_worst_change(nodes, edges)
  expect Ratio.of(fit.worst_change).compare(least) == 0
  expect edges.all(edge => fit.values[edge.from].compare(fit.values[edge.to]) <= 0)

  all = List.filled_by(small_count, node => node)
  picked = model.worst_change_values(nodes, edges)
  for node, value in fit.values {
    expect Ratio.of(value).compare(picked[node]) == 0
    expect model.change(nodes[node], Ratio.of(value)).compare(least) <= 0

    // It only moves toward a node or a limit that it conflicts with, and never past all of those.
    comparisons = nodes.map(
      other => Ratio.of(value)
        .compare(model.allowed(nodes, edges, node, Ratio.of(Fraction(other.value))))
    )
    expect all.any(other => model.leads_to(edges, other, node) and comparisons[other] <= 0)
    expect all.any(other => model.leads_to(edges, node, other) and comparisons[other] >= 0)
  }
}

test "small numbers agree with the formula" (nodes: [SmallNode; small_count], pairs: Pairs) {
  expect_as_model(nodes.map(drawn => drawn.node()), model.edges_of(pairs))
}

test "large numbers agree with the formula" (nodes: [LargeNode; small_count], pairs: Pairs) {
  expect_as_model(nodes.map(drawn => drawn.node()), model.edges_of(pairs))
}

test "a fit with limits agrees with the formula" (seed: u64) {
  var rng = random.new(seed)
  for _ in 0..10 {
    (nodes, edges) = random_limited_graph(edit rng, small_count)
    expect_as_model(nodes, edges)
  }
}

// Random graphs seldom have two separate conflicts with a tie between them.
test "every chain of three levels agrees with the formula" {
  (levels, weights) = ([0, 10, 90], each([1, 9, 1, 1, 9, 1], [9, 1, 1, 9, 1, 9]))
  for code in 0..levels.size.pow(small_count) {
    nodes = List.filled_by(small_count, at => {
      Node { value: levels[code / levels.size.pow(at) % levels.size], weight: weights[at] }
    })

    expect_as_model(nodes, chain(small_count))
  }
}
