// Numbers are adjusted as little as possible, so none can be brought nearer to where it was without
// breaking an edge or a limit, or moving another one further.

import isotonic { Edge, Fraction, Node, least_squares, least_worst_change }
import random
import ./helpers { larger_count, random_graph, random_limited_graph }
import ./model { Pairs, SmallNode, small_count }

// The nodes that could all move a little way back together, without breaking an edge or a limit.
fn free_to_move_back(nodes: [Node], edges: [Edge], values: [Fraction]) -> List<Int> {
  // Each node's direction is 1 for up, -1 for down, or 0 once it's known that it has to stay.
  var directions = List.filled_by(nodes.size, at => Fraction(nodes[at].value).compare(values[at]))
  for at, node in nodes {
    in_the_way = if directions[at] < 0 { node.floor } else { node.ceiling }
    if in_the_way is some(limit) and values[at] == Fraction(limit) { directions[at] = 0 }
  }

  level = edges.filter(edge => values[edge.from] == values[edge.to])
  while level.first_where(edge => directions[edge.from] > directions[edge.to]) is some(broken) {
    directions[broken.from] = min(directions[broken.from], 0)
    directions[broken.to] = max(directions[broken.to], 0)
  }

  List.filled_by(nodes.size, at => at).filter(at => directions[at] != 0)
}

fn expect_no_needless_move(nodes: [Node], edges: [Edge]) {
  expect free_to_move_back(nodes, edges, least_squares(nodes, edges).values) == []
  expect free_to_move_back(nodes, edges, least_worst_change(nodes, edges).values) == []
}

test "no node moves further than it has to" (nodes: [SmallNode; small_count], pairs: Pairs) {
  expect_no_needless_move(nodes.map(drawn => drawn.node()), model.edges_of(pairs))
}

test "no node of a larger graph moves further than it has to" (seed: u64) {
  var rng = random.new(seed)
  (nodes, edges) = random_graph(edit rng, larger_count)
  expect_no_needless_move(nodes, edges)
}

test "no node moves further than its limits make it" (seed: u64) {
  var rng = random.new(seed)
  for size in [small_count, larger_count] {
    (nodes, edges) = random_limited_graph(edit rng, size)
    expect_no_needless_move(nodes, edges)
  }
}
