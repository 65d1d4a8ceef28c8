// Numbers are adjusted as little as possible, so none can be brought nearer to where it was without
// breaking an edge or moving another one further.

import isotonic { Edge, Fraction, Node, least_squares, least_worst_change }
import random
import ./larger { random_edges, random_nodes }
import ./model { Pairs, SmallNode, node_count }

// The nodes that could all take a small step back together, without breaking an edge.
fn free_to_move_back(nodes: [Node], edges: [Edge], values: [Fraction]) -> List<Int> {
  // Each node's step is 1 for up, -1 for down, or 0 once it's known that it has to stay.
  var steps = List.filled_by(nodes.size, at => Fraction(nodes[at].value).compare(values[at]))
  level = edges.filter(edge => values[edge.from] == values[edge.to])
  while level.first_where(edge => steps[edge.from] > steps[edge.to]) is some(broken) {
    steps[broken.from] = min(steps[broken.from], 0)
    steps[broken.to] = max(steps[broken.to], 0)
  }

  List.filled_by(nodes.size, at => at).filter(at => steps[at] != 0)
}

fn expect_no_needless_move(nodes: [Node], edges: [Edge]) {
  expect free_to_move_back(nodes, edges, least_squares(nodes, edges).values) == []
  expect free_to_move_back(nodes, edges, least_worst_change(nodes, edges).values) == []
}

test "no node moves further than it has to" (nodes: [SmallNode; node_count], pairs: Pairs) {
  expect_no_needless_move(nodes.map(drawn => drawn.node()), model.edges_of(pairs))
}

test "no node of a larger graph moves further than it has to" (seed: u64) {
  var rng = random.new(seed)
  nodes = random_nodes(edit rng, [3, 1000, 1 << 61][rng.below(3)])
  expect_no_needless_move(nodes, random_edges(edit rng))
}
