// Graphs that are too large for the model. Each call checks its own answer, so here it's already a
// test that the call returns.

import isotonic { Edge, Fraction, Node, least_squares, least_worst_change }
import random
import ./helpers { Mode, larger_count, random_graph, random_limited_graph, random_nodes }
import ./shapes { chain, random_edges }

test "a fit doesn't depend on how the graph is numbered, with or without limits" (seed: u64) {
  var rng = random.new(seed)
  (mode, last) = (each(Mode.all), larger_count - 1)
  graphs = [random_graph(edit rng, larger_count), random_limited_graph(edit rng, larger_count)]
  for (nodes, edges) in graphs {
    renumbered = edges.reversed().map(edge => Edge { from: last - edge.from, to: last - edge.to })
    expect mode.fit(nodes.reversed(), renumbered).values.reversed() == mode.fit(nodes, edges).values
  }
}

test "rounded values still satisfy every edge and limit, so they come back unchanged" (
  seed: u64,
  rounding: Round,
) {
  var rng = random.new(seed)
  unlimited = (random_nodes(edit rng, larger_count, 9), random_edges(larger_count, 3, edit rng))
  mode = each(Mode.all)
  for (nodes, edges) in [unlimited, random_limited_graph(edit rng, larger_count)] {
    values = mode.fit(nodes, edges).values
    rounded = List.filled_by(larger_count, at => {
      Node { ..nodes[at], value: values[at].to_int(rounding) else panic("it fits in an Int") }
    })

    expected = rounded.map(node => Fraction(node.value))
    for second_mode in Mode.all {
      expect second_mode.fit(rounded, edges).values == expected
      expect second_mode.fit(rounded.map(node => Node { ..node, weight: 1 }), edges).values
        == expected
    }
  }
}

data Pool { total: Int, weight: Int, size: Int }

test "a chain agrees with pooling adjacent violators" (seed: u64) {
  var rng = random.new(seed), pools = List<Pool>()
  nodes = random_nodes(edit rng, larger_count, 100)
  for node in nodes {
    var pool = Pool { total: node.value * node.weight, weight: node.weight, size: 1 }
    while pools.last() is some(last) and last.total * pool.weight >= pool.total * last.weight {
      pool = Pool {
        total: pool.total + last.total,
        weight: pool.weight + last.weight,
        size: pool.size + last.size,
      }

      _ = pools.pop()
    }

    pools.push(pool)
  }

  expect least_squares(nodes, chain(larger_count)).blocks
      .map(block => (block.value, block.nodes.size))
    == pools.map(pool => (Fraction(pool.total, pool.weight), pool.size))
}

test "every value rounds to an Int, even at the ends of its range" (seed: u64, rounding: Round) {
  var rng = random.new(seed)
  (low, high) = (Int.min_value(), Int.max_value())
  nodes = List.filled_by(larger_count, _ => {
    Node { value: [low, low + 1, high - 1, high][rng.below(4)], weight: [1, 2, high][rng.below(3)] }
  })

  edges = random_edges(larger_count, 3, edit rng)
  for fit in [least_squares(nodes, edges), least_worst_change(nodes, edges)] {
    expect fit.values.all(value => value.to_int(rounding) is not none)
  }
}
